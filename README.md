# Parcels inside bags inside trucks

A TCP server that collects depots' loading scans, and works out where parcels have been from the containers around them. Scans may come late, twice or out of order. A depot can withdraw a wrong one. Only the scans and their withdrawals are saved, and every answer is worked out from them afresh, so either corrects the past as well as the present.

## Running it

    stet build
    DEPOTS=LHR:lhr-0123456789abcdef,BHX:bhx-0123456789abcdef TRACERS=ann:ann-0123456789abcdef \
      tmp/main --listen 127.0.0.1:9000 --data data

DEPOTS and TRACERS list `name:token` pairs. Make real tokens from 16 random bytes. The connection isn't encrypted, so keep it on a private network or in a tunnel.

The first start on data from before CONTENTS and SHORT indexes its scans by depot, which takes a few seconds for two million. Once a VOID has been saved, a server from before VOID refuses the data.

In another terminal, run this in bash. The truck reaches BHX, but the bag turns up back at LHR:

    talk() { exec 3<> /dev/tcp/127.0.0.1/9000; printf '%s\n' "$@" >&3; timeout 1 cat <&3; }
    talk 'LOGIN depot bhx-0123456789abcdef' 'SEEN 2026-05-04T12:00:00Z truck:T'
    talk 'LOGIN depot lhr-0123456789abcdef' 'LOAD 2026-05-04T10:00:00Z parcel:P bag:B' \
      'LOAD 2026-05-04T10:10:00Z bag:B truck:T' 'SEEN 2026-05-04T13:00:00Z bag:B'
    talk 'LOGIN tracer ann-0123456789abcdef' 'TRACE parcel:P' 'MISSING parcel:P'

The tracer gets:

    OK ann
    OK 3
    2026-05-04T10:00:00.000Z LHR seen LOAD parcel:P bag:B
    2026-05-04T12:00:00.000Z BHX retracted SEEN truck:T by 2026-05-04T13:00:00.000Z LHR SEEN bag:B
    2026-05-04T13:00:00.000Z LHR assumed SEEN bag:B
    OK 1
    bag:B 2026-05-04T10:10:00.000Z LHR left truck:T found_elsewhere by 2026-05-04T13:00:00.000Z LHR SEEN bag:B

## The protocol
A request is a line of words. The first is `LOGIN depot TOKEN` or `LOGIN tracer TOKEN`. Times are RFC 3339. A label is `parcel:`, `bag:`, `cage:` or `truck:`, and then a name of up to 64 letters, digits, `-`, `_` or `.`. A thing only goes into a kind that's later in that list, so no bag goes inside a bag.

**Depots send scans,** which count as made at the depot that signed in. The reply is `OK recorded` or `OK duplicate`, once the scan is on disk. A depot may send many without waiting, as long as it keeps reading the replies. If one gets no reply, send it again.

    LOAD time item container      UNLOAD time item container      EMPTY time container      SEEN time label

**A depot withdraws a wrong scan** by sending `VOID` and then the scan, as in `VOID LOAD time item container`. That withdraws its own scan with that verb, time and labels, and no other. Times match by the moment that they mean, however they're written. The reply is `OK voided`, or `OK duplicate` if the depot has already withdrawn that scan, once that's on disk. A VOID can go among the scans without waiting, and is refused just as its scan would be. If no scan's verb follows it, that's `bad_arguments`.

All five queries then answer as if the scan had never been made, about earlier times too. So a label or a depot that has only withdrawn scans is `never_scanned`.

**A VOID is for good, and may arrive before its scan.** So `OK voided` doesn't show that the scan was ever sent, and a VOID with a slip in it leaves the wrong scan standing. TRACE shows whether it has gone. A withdrawn scan that's sent late, or again, gets its usual reply and has no effect. To put one back, send it with another time, which may differ by a microsecond. **That can change a tie,** since scans with the same time are taken in the order that the work would be done. If a parcel's LOAD had the same time as its bag's LOAD onto a truck, a microsecond later it refills a sealed bag, and the bag's other parcels are reported lost. A microsecond earlier keeps those two in order.

**Tracers and depots ask.** The reply is `OK n`, and then n lines.

| Query | Lines |
|-|-|
| `TRACE label [from to]` | Its movements in time order. Each is `time depot`, and then `seen SCAN`, `assumed SCAN`, `retracted SCAN by …` or `left CONTAINER REASON by …`. After `by` comes the scan that's the evidence. Of a run of assumed sightings at one depot, only the first is shown |
| `WHERE label [time]` | Where it was last seen or assumed, and then `in CONTAINER` for each level, once all the scans with that time are done. There are none if it hadn't been scanned by then |
| `MISSING label` | One, `ITEM time depot left CONTAINER REASON by …`, for where it most likely left its last container. If it's still assumed inside one that went astray, ITEM is that one. But a container that has a direct scan later than the evidence, and at another depot than the evidence, has moved on, so what's inside it gets its own `guess`. There are none if it was never in a container |
| `CONTENTS container [time]` | `ITEM in CONTAINER since time depot` for everything inside, at any depth, which is every label whose WHERE has `in` that container. CONTAINER is what the item is directly in, and the time and the depot are those of its latest LOAD until then. Things directly in one container are sorted by the bytes of their labels, and each is followed at once by its own contents |
| `SHORT depot from to` | The MISSING line of each unsolved loss that came to light at that depot in that span, both ends included. They're sorted by the evidence's time, and then by label |

| REASON | Meaning |
|-|-|
| `unloaded` | It was scanned out |
| `emptied`, `opened`, `refilled` | Its container was emptied, or its sealed bag was opened or reused, with no scan of it |
| `found_outside` | It was scanned out of its container, at the depot where that was |
| `found_elsewhere` | It was scanned where its container wasn't |
| `guess` | Nothing shows that it's out. This is where its neighbors last came out, or else where it was last scanned |

**SHORT lists an item** if its MISSING line names the item itself as `emptied`, `opened` or `refilled`, the evidence was scanned at that depot within the span, and the item has no direct scan at the evidence's time or later, anywhere. So **a loss isn't listed until its container is emptied, opened or refilled**, and it goes on the list of the depot that did that, even if the item left elsewhere. A bag's or a cage's line ends with `parcels N`, which counts the parcels whose own MISSING gives that line. They get no lines of their own, and a bag or a cage with none is left out.

**A parcel that has just arrived isn't short.** SHORT neither lists nor counts a parcel whose last direct scan is a SEEN at the depot asked about, if no later movement at another depot stands for it. So a sorter may sight loose parcels before their truck's EMPTY. MISSING still calls such a parcel `emptied`.

A refusal is `ERR` and one of `unknown_command`, `bad_arguments`, `bad_label`, `bad_time`, `does_not_fit`, `not_a_container`, `not_a_depot`, `never_scanned` (no scan names the label, or the depot has never sent one, leaving out those that are withdrawn), `future_time` (over an hour ahead) or `too_many_scans` (the query would make over 500,000 reads, or 3,000,000 for CONTENTS or SHORT, so ask about a shorter or an earlier time, or see below). The server closes the connection after `login_first`, `bad_token`, `line_too_long` (over 1,024 bytes) and `unavailable`, and after ten silent minutes.

**Memory.** A list of an ordinary load takes about 100 MB or less. With the longest labels, the largest trace takes about 750 MB, and the longest list 1.6 GB. A list that follows a truck through two million stops takes 3 GB. Those are for each query that's running, and one that the server hasn't the memory for has its connection reset.

**A very long ride is refused** as `too_many_scans`. That happens when something is never scanned off a truck that never gets an EMPTY, so that all of the truck's later scans pass down to it. It also befalls what's inside, including parcels that go in before the bag or cage is next moved. WHERE and MISSING read the ride again for each level, so they're refused sooner. These are roughly the most scans of the truck that are answered, and scans of the bag or the cage during the ride count too:

| Asked about | WHERE | MISSING | TRACE |
|-|-|-|-|
| A cage on a truck | 125,000 | 250,000 | 250,000 |
| A parcel in that cage | 83,000 | 125,000 | 250,000 |
| A parcel in a bag in that cage | 62,000 | 83,000 | 250,000 |

A late UNLOAD or EMPTY ends the ride, and the refusals with it. Give it the time when the thing really came off, since the ride is still read up to that time.

**A list is given whole or refused,** and is never cut short. Toward its 3,000,000 reads, passing eight of a container's sightings down to an item counts as one read, but a list skips most of those in the middle of a stop. A *stop* is a run of sightings at one depot, and a *full truck* has 10,000 parcels in 300 bags in 20 cages.

After 100 daily trips, in a store of two million scans, CONTENTS of a full truck takes about a second, and so does SHORT over 50,000 scans. That holds whether or not the bags and cages are ever scanned off or emptied, if the bags are loaded for each trip. Both are still answered after 1,000 trips. A list that's near the limit takes from 1 to 11 seconds, and it's refused at roughly these sizes:

| Load | Refused at |
|-|-|
| A full truck that's sighted again and again | 700,000 sightings a second apart, 400,000 that are 30 seconds apart, or 9,000 an hour apart |
| A full truck that keeps changing depot | 1,000 stops, or 2,200 if each has just one sighting |
| A full truck whose cages are scanned on the way | 4,000 scans of each cage |
| Cages or a truck that never get an EMPTY | 3,000,000 scans of them in all, since a manifest reads back to each one's last EMPTY. If 10,000 loose parcels are scanned in and out of the same cages each day, that's day 150 |
| A full truck each day, whose bags are refilled without ever leaving their cages | Day 45, for CONTENTS |
| One bag | 7,000 parcels |
| One cage | 1,700 bags, or 300 bags and 4,000 loose parcels |
| Loose parcels | 1,000,000, or 750,000 that are each next SEEN. For 10,000 of those, 2,300 stops before they're SEEN |

An EMPTY for a time when a cage or a truck really was empty, however late it's sent, spares its later manifests all that came before.

Withdrawn scans don't count toward either limit. But a query has to step over them until the store next merges its files, so a great many can slow it for a while. With up to 200,000 withdrawn from that very truck and its cages, those two lists still take under a second if the bags and cages were scanned off on earlier trips. If they never were, and never emptied, that many can make CONTENTS take 2 seconds, and SHORT 3 or 4.

## What it infers
Each scan is a direct scan of every label that it names. From a LOAD on, the item is assumed to be wherever its container is seen or assumed, until one of these:

- **The container's trip ends.** A cage's or a truck's only ends with an EMPTY. A bag's also ends when a parcel goes in or comes out after it was sealed, which is when it was loaded into something or sighted at another depot (for a retracted sighting, see below). So topping up a sealed bag counts as reuse. The item most likely left at the last place that it was assumed. A refill's depot isn't passed on.
- **The item is loaded or unloaded,** other than by a trailing UNLOAD (see below), or it's in a bag and is scanned at all.
- **A direct scan of the item disagrees.** It agrees if it unloads the item from that container, or is at the depot where the item was last assumed. Otherwise, if the item had been at that depot since its last direct scan, it stayed behind on the last visit, and the later movements are retracted. If it hadn't, they're all retracted, unless the container's next sighting is at that depot too, or an unloading vouches for the ride, or its trip had already ended at a place that's earlier than the scan. The refill of a bag that has come home always agrees (see below).

**An unloading vouches for a ride** in a cage or a truck, if the item's own next LOAD or UNLOAD is an UNLOAD from that container. A scan of the item at a depot where it hadn't been since its last direct scan then agrees: nothing is retracted, the item stays inside, and later sightings pass down to it and its contents. That holds however late the UNLOAD arrives, and for questions about the time before it. It undoes nothing else. An item that turns up where it had been still stayed behind, an EMPTY still ends the ride, and a parcel's ride in a bag is never vouched for, since the bag may have been reused.

Until there's such an UNLOAD, a cage that's scanned on board where its truck's arrival was missed is taken off the truck, because scans can't tell that from a misloading.

**An UNLOAD from the old truck doesn't take a cage off its new one.** An UNLOAD of any item is *trailing*, and doesn't count as unloading it, if both of these hold:

- The item's latest earlier LOAD was into a different container, which is a cage or a truck, at the same depot and at most ten minutes before.
- Its LOAD before that one was into the container that the UNLOAD names.

It's then just a direct scan of the item, which stays inside as it would for a SEEN. Every rule about the item's last or next LOAD or UNLOAD passes over it, including MISSING's and vouching. For the container that it names it's an UNLOAD like any other, so it can open a bag. Scans can't tell this story from a cage that really was taken off its new truck, and scanned with the wrong truck's label. That cage is assumed to ride on until another scan says otherwise.

**A bag that comes home keeps its journey.** Take a bag that's loaded into a cage or a truck, and whose next direct scan is a parcel's LOAD into it at that same depot. If an EMPTY of that container ended its ride at an earlier time, the refill retracts nothing, and the bag left as `emptied`. The refill still ends its old parcels' trip. Any other scan of the bag is held against its ride as above, so a SEEN at home before the refill still retracts the journey. Scans can't tell this story from a bag that was left behind and then refilled, whose old parcels are given a journey that they never made.

Whether a **retracted** sighting seals a bag for a parcel depends on where the bag was last loaded into its container, before the parcel went in:

- **At a different depot** from the one where the parcel went in. It doesn't seal the bag, whichever scan retracted it. The bag most likely came off at its destination with no scan, and was being filled while its container went on.
- **At the same depot.** It does seal the bag, which may have gone out and come back.

Scans can't tell those two stories apart for certain, so either guess can be wrong. In both, the parcel's trace shows the `retracted` line. A sighting elsewhere that stands always seals a bag, and so does loading the bag into something.

A bag that's tipped out with no scan and sent back empty looks like one that's still full, until it's refilled. An EMPTY scan settles that, however late it's sent.

## What's proved
The proofs cover the steps below, each on the scans that it's given. **No whole reply is proved.** Reading the right scans for each step, and turning the results into a reply's lines, are only tested. The proofs also cover only calls that return, and take the store's word for what it does.

**A leg** is an item's time in a container, from one direct scan of the item to its next.
- Movements are only assumed between those two scans, and each is one of the container's sightings. One that was retracted for the container stays retracted, and any other can only be retracted by the item's next scan.
- The item isn't inferred to have left at one depot just as it was scanned at another, unless that scan unloads it from the container.
- Loading the item, or unloading it from that container, takes it out. So does an UNLOAD from another container, if that's given as its next move. However it leaves, that's within the leg, and no later movement stands.
- If the item turns up at a depot on its assumed route, a movement only stands if the container was at that depot then or afterward. The exceptions are an unloading from that container, and the refill of a bag that has come home.
- If an EMPTY ended a bag's ride before it was refilled at home, the leg is just what it would be with no refill.
- If the trip hasn't ended by the item's next scan:
  - A scan that agrees retracts nothing. The item stays inside, unless the scan is one that takes it out as above, or the container is a bag.
  - A scan that disagrees, at a depot that the container has moved on from, takes the item out at that depot. The movements that led there are kept.
  - A scan at a depot that the container hadn't reached, and isn't next seen at, retracts the whole leg and takes the item out where the leg began. But it agrees if it unloads the item from that container, or the ride is vouched for.
- An EMPTY, or the opening or refill of a sealed bag, takes the item out from that very moment. No later sighting passes down, and nor does the refill. The item is inside until then, unless it most likely left earlier.
- Loading a bag into something always seals it, and so does a sighting elsewhere that stands.
- If the item isn't scanned again, every sighting passes down until the trip ends. It then left at the last place that stands, and the scan that ended the trip is the evidence.
- A parcel that isn't scanned again stays in a bag that was last loaded at another depot, whatever is retracted. That lasts until the bag is emptied, loaded again or sighted elsewhere by a scan that stands.

**Joining the legs.**
- Each scan that was read of a label, up to the end of the time asked about, starts a leg. The legs are in time order and don't overlap. That no scan is skipped in the reading is only tested.
- A label is only ever in the container that its latest LOAD put it into, and not once it has been unloaded from that. It stays there from leg to leg until it's found to have left, and nothing is assumed while it's in none.
- Finding its next move only ever passes over an UNLOAD from another container, and the ride doesn't go on past that move. That just the trailing ones are passed over, there and in finding its last move, is only tested.
- In a ride that its next move vouches for, a label is only `found_elsewhere` at the depot where it's said to have left, or once the trip has ended. That holds even if the UNLOAD is after the time asked about.
- A container's legs are turned into sightings for its contents with nothing added, lost or revived. A list then skips some of those, and that this changes nothing is only tested.
- Nothing is inside itself, since each container that's worked out for WHERE is of a larger kind than the last. No level is left out, and the assumed place is the leg's latest that stands until then.

**MISSING** doesn't name a container as astray if a scan of it that was read is later than the evidence and at another depot. That it reads all of those scans is only tested.

**The lists.**
- No item is found twice directly in one container, and each comes with a LOAD of it into that container. That it's still inside is only tested.
- Each loss that SHORT lists is `emptied`, `opened` or `refilled`, has its evidence at that depot and within the span, and counts at least one parcel.
- SHORT finds no loss for an item if a scan of it that was read is as late as the evidence. That it reads all of those scans is only tested.

An empty list would meet all three. That a list is complete is only tested, and so is that SHORT leaves out a parcel that has just arrived.

**Shortcuts.** Queries read only part of a container's life, and these reasons for that are proved for a single leg. That the queries really stop reading at these points is only tested.
- A leg is the same if the container's sightings are only read to the trip's end, or to one that stands after the item's next scan. An item's last leg is the same up to any time, if they're read to one that stands after that time.
- An item that isn't scanned meanwhile is out once its container has had an EMPTY. It's also out once its bag is opened or refilled, after being loaded into something or scanned at another depot. So a list needn't look further back.
- Only the EMPTY scans of a cage or a truck decide how an item leaves it, if the item isn't scanned again or is next unloaded from it.

**Saving and withdrawing.**
- Only a depot's line becomes a scan or a VOID, and it's under the name that the depot signed in with. If it parses, it's only turned down before saving when it's over an hour ahead.
- Scans and VOIDs only get replies once the store has taken them, and no others, and has succeeded.
- A new scan is saved under each label that it names, or set aside if it has been withdrawn. A VOID is saved too, and a repeat of either changes nothing. That each line gets the right one of `recorded`, `voided` and `duplicate` is only tested.
- A saved scan is only changed or removed if there's a VOID for that very scan, and a saved VOID never is. Both are also checked on every write.
- A VOID leaves every other scan as it was. That rests on a check, made on every call, that what it's about to remove is the very scan that it names.
- A withdrawn scan is in neither of the tables that queries read, whether it arrives before its VOID, after it or both. That's proved of a store that started empty under this server, and only tested for one from before VOID. That the answers are then as if the scan had never been made is only tested.

## What's only checked or tested
That the store gives a label's scans in time order is checked as they're read. So is that the last scan before a time really is earlier, and that a label which comes to the first of them in a container isn't loaded, or unloaded from it, by that one. SHORT checks that each scan which the index gives it is within the span.

The rest is only tested:
- **Reading enough.** That a query reads the right scans, the last loading and the next LOAD or UNLOAD from the store, finds whether an earlier ride is still going on, and hands each leg enough of the right container's sightings. That a list's work keeps in step with the scans that it's about.
- **Some rules of inference.** The order of scans with the same time, which UNLOADs are trailing, what else a scan retracts after the trip has ended, and the rest of MISSING's choice of item, and its guess.
- **The rest of the lists.** That CONTENTS agrees with WHERE and has no item twice across its containers. That SHORT agrees with MISSING and counts the parcels rightly. Their order, the index by depot, that a withdrawn scan leaves it, and that scans from before the index count.
- **Arrival.** That its order makes no difference, and how a scan's keys are made: that it's found again under each label, and that two different scans are never taken for duplicates.
- **The edges.** Parsing, sign-in, which lines a reply shows and how they're worded, the limits, and that acknowledged scans and VOIDs survive a crash or a power failure.

Whole replies to TRACE, with and without a span, WHERE, MISSING, CONTENTS and SHORT are compared with a plain model that reads every scan, on scans that often tie and contradict each other. Where some are withdrawn, the model is never given those. Positions, nesting and shortages are also held against a simulated network of real freight, where loadings, unloadings and trucks' arrivals may be missed, an UNLOAD may trail its LOAD, and bags go home unscanned. test/lists_of_crowded_trucks.py times both lists on crowded trucks. slow/lists.sh, which is run by hand, times them after 100 trips, before and after 20,000 VOIDs. Most of the sizes at which a list is refused were only measured by hand.
