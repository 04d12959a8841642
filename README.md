# Parcels inside bags inside trucks

An express carrier scans a parcel into a bag, the bag into a cage and the cage onto a truck, and after that it mostly scans the truck. This TCP server collects those scans from the depots, and works out where each parcel has been from the containers around it. It can trace a parcel, say where a missing one most likely left its container, list what's on a truck, and tell a depot what should have arrived but didn't.

Scans may come late, twice or out of order, and a depot can withdraw a wrong one. The server saves only the scans and their withdrawals, and works out every answer afresh, so a late scan corrects the past as well as the present.

## Running it
Build the server, and start it with two depots and a tracer.

    stet build
    DEPOTS=LHR:lhr-0123456789abcdef,BHX:bhx-0123456789abcdef TRACERS=ann:ann-0123456789abcdef \
      tmp/main --listen 127.0.0.1:9000 --data data

DEPOTS and TRACERS list `name:token` pairs. Make real tokens from 16 random bytes. The connection isn't encrypted, so keep it on a private network or in a tunnel.

Run the rest in bash, in another terminal. First LHR puts two parcels in a bag, loads the bag onto a truck, and asks for the truck's manifest.

    talk() { exec 3<> /dev/tcp/127.0.0.1/9000; printf '%s\n' "$@" >&3; timeout 1 cat <&3; }
    talk 'LOGIN depot lhr-0123456789abcdef' 'LOAD 2026-05-04T08:00:00Z parcel:P bag:B' \
      'LOAD 2026-05-04T08:01:00Z parcel:Q bag:B' 'LOAD 2026-05-04T08:10:00Z bag:B truck:T' \
      'CONTENTS truck:T'

The server replies to each line.

    OK LHR
    OK recorded
    OK recorded
    OK recorded
    OK 3
    bag:B in truck:T since 2026-05-04T08:10:00.000Z LHR
    parcel:P in bag:B since 2026-05-04T08:00:00.000Z LHR
    parcel:Q in bag:B since 2026-05-04T08:01:00.000Z LHR

The truck reaches BHX, which opens the bag and finds only Q. A tracer then asks for P's trace, and for BHX's shortage list.

    talk 'LOGIN depot bhx-0123456789abcdef' 'SEEN 2026-05-04T12:00:00Z truck:T' \
      'UNLOAD 2026-05-04T12:10:00Z bag:B truck:T' 'UNLOAD 2026-05-04T12:20:00Z parcel:Q bag:B'
    talk 'LOGIN tracer ann-0123456789abcdef' 'TRACE parcel:P' \
      'SHORT BHX 2026-05-04T00:00:00Z 2026-05-04T23:00:00Z'

P is assumed to have gone to BHX, and is listed as short there.

    OK BHX
    OK recorded
    OK recorded
    OK recorded
    OK ann
    OK 3
    2026-05-04T08:00:00.000Z LHR seen LOAD parcel:P bag:B
    2026-05-04T12:00:00.000Z BHX assumed SEEN truck:T
    2026-05-04T12:20:00.000Z BHX left bag:B opened by 2026-05-04T12:20:00.000Z BHX UNLOAD parcel:Q bag:B
    OK 1
    parcel:P 2026-05-04T12:20:00.000Z BHX left bag:B opened by 2026-05-04T12:20:00.000Z BHX UNLOAD parcel:Q bag:B

If LHR now sends `SEEN 2026-05-04T15:00:00Z parcel:P`, P's trace shows its journey as `retracted`, and it comes off BHX's list.

## What it infers
The rules use these words.

- A scan is a **direct scan** of every label that it names.
- A **sighting** of a container is a scan of it, or of something that it's in. It passes down to the contents as an assumed movement, which **stands** unless it's retracted.
- A **ride** is an item's time in one container, from its LOAD until it leaves.
- A **leg** is the time from one direct scan of an item to its next, so a ride may have several.
- A bag is **sealed** once it's loaded into something, or sighted at another depot than the one where the parcel went in. A retracted sighting only sometimes counts.
- A **trip** is a container's journey with an item. A cage's or a truck's only ends with an EMPTY. A sealed bag's also ends when a parcel goes in or comes out, so topping one up counts as reuse.
- An item's **move** is a LOAD of it, or an UNLOAD of it that isn't trailing.
- An UNLOAD is **trailing** if it comes just after the item went into its next container. The item's latest earlier LOAD must be into a different container, which is a cage or a truck, at the same depot and at most ten minutes before. Its LOAD before that one must be into the container that the UNLOAD names.

From a LOAD on, an item is assumed to be wherever its container is seen or assumed, until one of three things happens.

- **The trip ends.** The item most likely left at the last place that it was assumed. A refill's depot isn't passed on.
- **The item has its next move,** or it's in a bag and is scanned at all.
- **A direct scan of the item disagrees.** A scan agrees if it unloads the item from that container, or is at the depot where the item was last assumed. Otherwise, if the item had been at that depot since its last direct scan, it stayed behind on the last visit, and the later movements are retracted. If it hadn't, they're all retracted, unless the container's next sighting is at that depot too, or the trip had already ended at a place that's earlier than the scan.

Four more rules allow for scans that are missed, or made in the wrong order.

**An unloading vouches for a ride** in a cage or a truck, if the item's next move is an UNLOAD from that container. A scan of the item at a depot where it hadn't been since its last direct scan then agrees, so nothing is retracted and the item stays inside. That holds however late the UNLOAD arrives, and for questions about the time before it. It undoes nothing else, so an item that turns up where it had been still stayed behind, and an EMPTY still ends the ride. A ride in a bag is never vouched for, since the bag may have been reused. Until there's such an UNLOAD, a cage that's scanned on board where its truck's arrival was missed is taken off the truck, because that looks like a misloading.

**A trailing UNLOAD doesn't take an item out of its new container.** It's just a direct scan of the item, as a SEEN would be. For the container that it names it's an UNLOAD like any other, so it can open a bag. So a cage that really was taken off its new truck, and scanned with the old truck's label, is assumed to ride on until another scan says otherwise.

**A bag that comes home keeps its journey.** Take a bag that's loaded into a cage or a truck, and whose next direct scan is a parcel's LOAD into it at that same depot. If an EMPTY of that container ended its ride at an earlier time, the refill retracts nothing, and the bag left as `emptied`. The refill still ends its old parcels' trip. Any other scan of the bag is judged as usual, so a SEEN at home before the refill retracts the journey. A bag that was left behind and then refilled looks the same, so its old parcels are given a journey that they never made.

A bag in a cage only comes home if that cage is emptied. An EMPTY of the truck doesn't end the bag's ride in its cage, so the refill then retracts its journey, and it's `found_elsewhere`.

**A retracted sighting doesn't always seal a bag.** It depends on where the bag was last loaded into its container, before the parcel went in. If that was at another depot than the parcel's, the sighting doesn't seal it, whichever scan retracted it, since the bag most likely came off with no scan and was being filled while its container went on. If it was at the same depot, the sighting does seal it, since the bag may have gone out and come back. Either guess can be wrong, and the parcel's trace shows the `retracted` line in both.

A bag that's tipped out with no scan and sent back empty looks like one that's still full, until it's refilled. An EMPTY settles that, however late it's sent. [NOTES.md](NOTES.md) has the rules that must always hold, and finer points such as the order of ties.

## The protocol
A request is a line of words, and the first is `LOGIN depot TOKEN` or `LOGIN tracer TOKEN`. A label is `parcel:`, `bag:`, `cage:` or `truck:`, and then a name of up to 64 letters, digits, `-`, `_` or `.`. A thing only goes into a kind that's later in that list, so no bag goes inside a bag.

Times are RFC 3339, and match by the moment that they mean. **Digits beyond the microsecond are dropped.** So if two scans differ only in `10:00:00.0000011Z` and `10:00:00.0000019Z`, the second is a duplicate, and a VOID for `10:00:00.000001Z` withdraws the scan.

### Sending scans
A scan counts as made at the depot that signed in.

    LOAD time item container      UNLOAD time item container      EMPTY time container      SEEN time label

Once it's on disk, the reply is `OK recorded` the first time and `OK duplicate` after that. A depot may send many scans and VOIDs without waiting, as long as it keeps reading the replies. If one gets no reply, send it again.

### Withdrawing a scan
A depot sends `VOID` and then the scan, as in `VOID LOAD time item container`. That withdraws its own scan with that verb, time and labels, and no other. Once that's on disk, the reply is `OK voided`, or `OK duplicate` for a repeat. A VOID is refused just as its scan would be, and is `bad_arguments` if no scan's verb follows it. Every query then answers as if the scan had never been made, about earlier times too.

**A VOID is for good, and may arrive before its scan.** So `OK voided` doesn't show that the scan was ever sent, and a VOID with a slip in it leaves the wrong scan standing. TRACE shows whether it has gone. A withdrawn scan that's sent late, or again, gets its usual reply and has no effect.

To put a scan back, send it with another time, which may differ by a microsecond. That can change a tie. If a parcel's LOAD had the same time as its bag's LOAD onto a truck, a microsecond later it refills a sealed bag, and the bag's other parcels are reported lost. A microsecond earlier keeps those two in order.

### Asking
Tracers and depots may both ask. The reply is `OK n`, and then n lines.

| Query | Reply |
|-|-|
| `TRACE label [from to]` | It gives the label's movements in time order. Each line is `time depot`, and then `seen SCAN`, `assumed SCAN`, `retracted SCAN by …` or `left CONTAINER REASON by …`. The scan after `by` is the evidence. Of a run of assumed sightings at one depot, only the first is shown. |
| `WHERE label [time]` | It gives the last place that was seen or assumed, and then `in CONTAINER` for each level, once all the scans with that time are done. There are no lines if the label hadn't been scanned by then. |
| `MISSING label` | It gives `ITEM time depot left CONTAINER REASON by …`, for where the label most likely left its last container, or no line if it was never in one. If it's still assumed inside a container that went astray, ITEM is that container. But one with a direct scan that's later than the evidence, and at another depot, has moved on, so what's inside it gets its own `guess`. |
| `CONTENTS container [time]` | It gives `ITEM in CONTAINER since time depot` for every label whose WHERE has `in` that container, at any depth. CONTAINER is what the item is directly in, and the time and the depot are those of its latest LOAD until then. Each item is followed at once by its own contents, and things directly in one container are sorted by label. |
| `SHORT depot from to` | It gives the MISSING line of each unsolved loss that came to light at that depot in that span, both ends included. They're sorted by the evidence's time, and then by label. |

Labels sort by the bytes of their whole text, so bags come before cages, and cages before parcels.

| REASON | Meaning |
|-|-|
| `unloaded` | It was scanned out. |
| `emptied`, `opened`, `refilled` | Its container was emptied, or its sealed bag was opened or reused, with no scan of it. |
| `found_outside` | It was scanned out of its container, at the depot where that was. |
| `found_elsewhere` | It was scanned where its container wasn't. |
| `guess` | Nothing shows that it's out. This is where its neighbors last came out, or else where it was last scanned. |

**SHORT lists an item** if its MISSING line names the item itself as `emptied`, `opened` or `refilled`, the evidence was scanned at that depot within the span, and the item has no direct scan at the evidence's time or later, anywhere. So a loss isn't listed until its container is emptied, opened or refilled, and it goes on the list of the depot that did that, even if the item left elsewhere. A bag's or a cage's line ends with `parcels N`, which counts the parcels whose own MISSING gives that line. They get no lines of their own, and a bag or a cage with none is left out.

**A parcel that has just arrived isn't short.** SHORT neither lists nor counts a parcel whose last direct scan is a SEEN at the depot asked about, if no later movement at another depot stands for it. So a sorter may sight loose parcels before their truck's EMPTY. MISSING still calls such a parcel `emptied`.

### Refusals and limits
A refusal is `ERR` and a reason. A bad request gets `unknown_command`, `bad_arguments`, `bad_label`, `bad_time`, `does_not_fit`, `not_a_container` or `not_a_depot`. A scan that's over an hour ahead gets `future_time`. A query gets `never_scanned` if no scan names the label, or the depot has never sent one, leaving out those that are withdrawn.

A query gets `too_many_scans` if it would make over 500,000 reads of saved scans, or 3,000,000 for the two lists, CONTENTS and SHORT. A list is never cut short. Ask about a shorter or an earlier time, or send the UNLOAD or the EMPTY that was missed. [LIMITS.md](LIMITS.md) gives the sizes at which this happens, and the time and the memory that queries take.

The server closes the connection after `login_first`, `bad_token`, `line_too_long` (over 1,024 bytes) and `unavailable`, and after ten silent minutes.

The first start on data from before CONTENTS and SHORT indexes its scans by depot, which takes a few seconds for two million. Once a VOID has been saved, a server from before VOID refuses the data.

## What's proved
**No whole reply is proved.** The proofs cover steps of the work, each on the scans that it's given. They cover only calls that return, and take the store's word for what it does.

**Within one leg,** these are proved.
- Movements are only assumed between the leg's two direct scans, and each is one of the container's sightings. Only the item's next scan retracts one, and one that was retracted for the container stays so.
- The item isn't said to have left at one depot just as it was scanned at another, unless that scan unloads it from the container.
- The item's next move takes it out. However it leaves, that's within the leg, and no later movement stands.
- An EMPTY, or the opening or refill of a sealed bag, takes the item out from that very moment, and neither the refill nor any later sighting passes down. The item is inside until then, unless it most likely left earlier. Loading a bag always seals it, and so does a sighting elsewhere that stands.
- If the item isn't scanned again, every sighting passes down until the trip ends. It then left at the last place that stands, and the scan that ended the trip is the evidence.
- If the item turns up at a depot on its assumed route, only the movements that led the container there stand. The exceptions are an unloading from that container, and the refill of a bag that has come home, which leaves the leg just as it would be with no refill.
- While the trip lasts, a scan that agrees retracts nothing, and the item stays inside unless that scan is a move or the container is a bag. One that disagrees, at a depot that the container has moved on from, takes the item out there and keeps the movements that led there. One that disagrees anywhere else retracts the whole leg, and takes the item out where the leg began.
- A parcel that isn't scanned again stays in a bag that was last loaded at another depot, whatever is retracted. That lasts until the bag is emptied, loaded again or sighted elsewhere by a scan that stands.

**From leg to leg,** these are proved.
- Each scan that was read of a label, up to the end of the time asked about, starts a leg. The legs are in time order and don't overlap.
- A label is only ever in the container that its latest LOAD put it into, and not once it has been unloaded from that. It stays there until it's found to have left, and nothing is assumed while it's in none.
- Only an UNLOAD from another container is ever taken for a trailing one in finding the next move, and the ride doesn't go on past that move.
- In a ride that's vouched for, a label is only `found_elsewhere` at the depot where it's said to have left, or once the trip has ended. That holds even if the UNLOAD is after the time asked about.
- A container's legs become sightings for its contents with nothing added, lost or revived.
- Nothing is inside itself. WHERE's containers leave out no level, and its assumed place is the leg's latest that stands until then.

**Of MISSING and the lists,** these are proved, though an empty answer would meet them all.
- MISSING doesn't name a container as astray if a scan of it that was read is later than the evidence and at another depot.
- No item is found twice directly in one container, and each comes with a LOAD of it into that container.
- Each loss that SHORT lists is `emptied`, `opened` or `refilled`, has its evidence at that depot and within the span, and counts at least one parcel. Every scan that was read of its item is earlier than the evidence.

**Queries read only part of a container's life,** and these reasons for that are proved of a single leg.
- A leg is the same if the sightings are only read to the trip's end, or to one that stands after the item's next scan. A last leg is the same up to any time, if they're read to one that stands after that time.
- An item that isn't scanned meanwhile is out once its container has had an EMPTY, or once its bag is opened or refilled after being loaded or scanned at another depot. So a list needn't look further back.
- Only the EMPTY scans of a cage or a truck decide how an item leaves it, if the item isn't scanned again or is next unloaded from it.

**Of saving and withdrawing,** these are proved.
- Only a depot's line becomes a scan or a VOID, under the name that the depot signed in with. If it parses, it's only turned down before saving when it's over an hour ahead.
- Scans and VOIDs only get replies once the store has taken them, and no others, and has succeeded.
- A new scan is saved under each label that it names, or set aside if it has been withdrawn. A VOID is saved too, and a repeat of either changes nothing.
- A saved scan is only changed or removed if there's a VOID for that very scan, and a saved VOID never is. Both are also checked on every write.
- A VOID leaves every other scan as it was. That rests on a check, made on every call, that what it removes is the very scan that it names.
- In a store that started empty under this server, a withdrawn scan is in neither of the tables that queries read, whether it arrives before its VOID, after it or both.

## What's only checked or tested
Four things are checked as a query runs. The store gives a label's scans in time order, its last scan before a time really is earlier, and each scan that the index gives SHORT is within the span. A ride that's picked up partway doesn't begin with a scan that ends it.

The rest is only tested.
- **Reading enough** is only tested. That covers which scans a query reads and where it stops, finding the last and the next move, and whether an earlier ride is still going on. It also covers that the sightings which a list skips change nothing, and that a list's work keeps in step with its scans.
- **Some rules of inference** are only tested. They are the order of scans with the same time, which UNLOADs are trailing, what else a scan retracts after the trip has ended, and the rest of MISSING's choice of item and its guess.
- **The rest of the lists** is only tested. That covers their order, that they're complete, and that they agree with WHERE and MISSING. It also covers that no item is listed in two containers, SHORT's counts, that it leaves out a parcel that has just arrived, and the index by depot.
- **Arrival** is only tested. Its order must make no difference, a scan must be found again under each label, two different scans must never be taken for duplicates, and each line must get the right `OK`. Answers must be as if a withdrawn scan had never been made, on data from older servers too.
- **The edges** are only tested. They are parsing, sign-in, which lines a reply shows and how they're worded, the limits, and that acknowledged scans and VOIDs survive a crash or a power failure.

The tests compare whole replies to all five queries with a plain model that reads every scan, on scans that often tie, contradict each other or are withdrawn. They also hold positions, nesting and shortages against a simulated network of real freight, where scans are missed, UNLOADs trail and bags go home unscanned. The scripts in test/ run the built server on large loads and on old data. slow/lists.sh, which is run by hand, times the lists after 100 trips. Most of the sizes in LIMITS.md were only measured by hand.

To check it all, run `stet prove --thorough` and `stet test --thorough --scripts`.
