# Reviews

## 2027-01-09, of 1d87458 (a second look at the same code)
One bug was found: more ordinary loads are refused, and these have no loose parcels. No answer broke a written rule, and no acknowledged scan was lost. The first two cases for the owner matter most, since they mislead with no warning.

### Bug: both lists are refused after a few weeks of daily trips with no EMPTY scans
Each input starts with no scans. On day k, counted from 0, with times in seconds from midnight:
1. At i, LHR loads `parcel:k-i` into the day's bag number i × 300 / 10,000, rounded down, for i in 0 to 9,999.
2. At 11,000 + j, LHR loads the day's bag j into the day's cage (j + k) mod 20, for j in 0 to 299.
3. At 12,000 + c, LHR loads the day's cage c onto `truck:T`, for c in 0 to 19.
4. From 13,000, BHX sights the truck 200 times, a second apart. **The queries are asked here.**
5. At 20,000, MAN sights the truck. At 30,000 + i it unloads parcel i from its bag, unless i mod 100 is 7.
6. At 80,000, LHR sights the truck.

So bags and cages are scanned in but not off, much as SPEC.md describes. `SHORT MAN` is asked for the five days before, which have 49,505 scans there. README.md says that such a truck, and SHORT over 50,000 scans, each take about a second in a store of two million.

| Bags and cages | Right answer | **`ERR too_many_scans`** |
|-|-|-|
| Seven sets, one for each day of the week. The day's bag j is `bag:N` for N = (300k + j) mod 2,100, and its cage c is `cage:N` for N = (20k + c) mod 140 | SHORT has 500 lines. CONTENTS has 12,240, as on days 6 to 24, which includes the other days' empty bags and cages | SHORT from day 15, with 317,000 scans in the store. `CONTENTS truck:T` from day 25 |
| The same `bag:j` and `cage:c` every day. The cages stay on the truck, so step 3 is only done on day 0 | SHORT has 500 lines, and CONTENTS 10,320 | CONTENTS from day 46, and SHORT from day 47 |

Both stayed refused on every later day that was tried. Neither is README.md's "very long ride": the truck has under 10,000 scans in all, and WHERE of a parcel on it is answered at once. SHORT still works a day at a time, but the loaded truck has no manifest. The ticket for the lists (b7b85f2) asked for 100 such trips, "with or without EMPTY scans".

### For the owner to decide
Each of these follows the written rules, but could hurt a user.
- **Reusing a bag where it was last filled wipes out its last journey.** Take `08:00 LHR LOAD parcel:P bag:B`, the same for `parcel:L`, `08:10 LHR LOAD bag:B truck:T`, `10:00 BHX SEEN truck:T`, `12:00 MAN SEEN truck:T`, `12:10 MAN SEEN parcel:P` and `12:30 MAN EMPTY truck:T`. All is as expected. The bag then goes home unscanned, and LHR sends `22:00 LOAD parcel:Q bag:B`. Now P's trace says that it left the bag at LHR at 08:00, and retracts BHX and MAN, though P's own scan shows that it arrived. `CONTENTS truck:T 11:00` is empty, and L's loss moves from MAN's list to LHR's.
- **A late UNLOAD from the old truck takes a cage off its new one.** After `08:00 LHR LOAD parcel:P cage:C` and `08:20 LHR LOAD cage:C truck:T`, BHX sends `10:05 LOAD cage:C truck:U` and `10:06 UNLOAD cage:C truck:T`, as two scanners whose clocks differ might. U's manifest is empty, P stays at BHX when U reaches MAN, and U's EMPTY there puts nothing on a shortage list.
- **A bag that vanishes after it's scanned off is on no list.** After `08:00 LHR LOAD parcel:P bag:B`, `08:10 LHR LOAD bag:B truck:T` and `12:00 MAN UNLOAD bag:B truck:T`, `MISSING parcel:P` guesses LHR, though WHERE says MAN.
- **A loose parcel that's sighted just before its cage's EMPTY is listed as short.** That's so for `12:05 MAN SEEN parcel:P` and `12:10 MAN EMPTY cage:C`, until P is scanned again.
- **A cage that's scanned just before its truck, on a second call at a depot, is taken to have stayed behind on the first.** No scan need be missed, and its later UNLOAD doesn't mend that.
- **A full truck's manifest is refused at 2,200 sightings,** and answered at 2,100. That's steps 1 to 3 above, and then a sighting every 30 seconds for 18 hours. README.md's only figure for a truck's scans is 600,000, for one bag.
- **One full cage that's never scanned off costs its truck every later manifest from day 154,** if the truck gets no EMPTY, even when all else is scanned off. The truck has about 37,000 scans by then. A late UNLOAD mends it.

### What was tried, on the built server
- **Sizes.** The lists' own load over 100 trips, in a dozen other ways of working: pooled and single-use bags, cages loaded first, checks on board, a sorter in place of UNLOAD, and missed unloadings. With reused bags and cages that are all or nearly all scanned off, both lists took about a second or less. So they did with random labels in four million scans, and after 206,400 scans were withdrawn and sent again, SHORT over all of those took 2.8 s.
- **The largest lists.** 740,000 lines with the longest labels took 7 s. The server peaked at 1.1 GB, where README.md says about 750 MB.
- **Callers.** Thirty heavy lists, at once or in a row, never delayed a depot's reply by over 0.02 s. Also 3,000 connections at once, a half-closed one, a line in two pieces, a line that's too long amid a backlog, and a depot that doesn't read its replies.
- **Data.** Writes that fail at three file sizes, and the folder moved or replaced while in use, each gave `unavailable` and lost nothing that was acknowledged. A folder that's deleted, or tables that are damaged, while in use also give `unavailable`.
- **Versions.** Kills during the first indexing lost nothing, and nor did going back to either earlier server, adding scans and coming forward again. Both refuse data that has a VOID.
- **Rules.** README.md's rules were read against the code, and tried on stories made by hand. No random histories were run, since the last review did that.

## 2027-01-09, of 2ddac91 (after VOID)
One bug was found: both lists refuse ordinary loads. No wrong answer, lost scan or panic was found.

### Bug: CONTENTS and SHORT are refused when a truck carries bags and loose parcels together
Each input starts with no scans. Times are on 2026-05-04, and the scans of a step are a second apart.

**CONTENTS.** LHR sends these 9,300 scans:
1. From 00:00, `LOAD parcel:i bag:j` for i in 0 to 5,999, where j is i / 20.
2. From 02:00, `LOAD bag:j truck:T` for the 300 bags.
3. From 03:00, `LOAD parcel:Li truck:T` for 3,000 loose parcels.

`CONTENTS truck:T` should give `OK 9300`. README.md says that a truck with 10,000 parcels in 300 bags is listed in about a second, and that loose parcels which aren't scanned again are only refused at 800,000. **It gave `ERR too_many_scans`,** so there's no manifest for the loaded truck, and a shorter span can't be asked for. With 2,000 loose parcels it's answered.

Bags alone do it too. Load 10,000 parcels into 1,000 bags, and those straight onto a truck, and sight it once at BHX. CONTENTS is answered. Then have BHX unload the bags, last in first out. CONTENTS for the time of that sighting is now refused.

**SHORT.** For each of three trucks, with labels of its own:
1. From 00:00, LHR loads parcels 0 to 9,899 into 300 bags, 33 to a bag.
2. From 03:00, LHR loads those bags and then 3,000 loose parcels onto the truck.
3. From 10:00, MAN unloads those 3,300 things in the reverse order.
4. From 15:00, MAN unloads the parcels from their bags in order, apart from 7, 107, 207 and so on.

That's 39,303 scans at MAN. `SHORT MAN` for the day should give the 297 parcels, each of which MISSING calls `opened`, since README.md says that SHORT over 50,000 scans takes about a second. **It gave `ERR too_many_scans`.** Asked in two parts, split at 16:23:20, it gives 153 and 144. With no loose parcels, it gives all 297 in 0.2 s.

### For the owner to decide
Each of these follows the written rules, but could hurt a user.
- **Putting a scan back "a microsecond" later can cause a false loss.** LHR sends `08:00 LOAD parcel:P bag:B`, `08:10 LOAD parcel:Q bag:B` and `08:10 LOAD bag:B truck:T`. It withdraws Q's LOAD by mistake, and sends it again at `08:10:00.000001`, as README.md suggests. P drops off the truck's manifest, and SHORT lists it as `refilled`. Sending it again at 08:10 gets `OK duplicate`, and Q stays `never_scanned`.
- **A VOID that matches nothing looks like one that worked.** BHX's VOID of LHR's scan gets `OK voided`, and the scan stands. This and the last are NOTES.md's open questions.
- **Cages that never get an EMPTY lose their manifests in time.** A truck carries 10,000 loose parcels in the same 20 cages each day, and every parcel and cage is scanned out. `CONTENTS truck:T` is answered on day 100, and is `too_many_scans` on day 150. README.md's sizes don't mention this.
- **A parcel that doesn't come out of such a cage is on no shortage list,** and WHERE has it follow the cage onward.
- **A bag that's tipped out with no scan lends its parcel one more journey.** If that happens at BHX, and the empty bag is refilled at MAN, the parcel is traced to MAN and goes on MAN's list.
- **A very long ride is refused,** at the sizes that README.md gives. The owner has accepted that before.

### What was tried, on the built server
- **Answers.** About 21,000 random histories of up to 250 scans, with ties, gaps of a microsecond and dates on both sides of 1970. Five depots sent them at once, shuffled, with repeats, VOIDs and restarts. All six million replies to the five queries matched a throwaway Python model. That was written after reading the code and src/model.tests, so it checks the store and the short reads more than the rules themselves.
- **Input.** Leap seconds, offsets, the years 0 and 9999, names that begin with other names, the longest name and line, CRLF, bad UTF-8, a last line cut short, strangers, a tracer's VOID and a shared token. Digits beyond the microsecond are dropped, so two scans that differ only there are one scan.
- **Data.** Twelve kills and stops under load, with the folder behind a link, lost none of 467,000 acknowledged scans and withdrawals. A table or the live journal that's cut short or missing is refused with exit code 4, and a second server with 3. VOID works on data from before the lists.
- **Speed after VOIDs.** In stores of two million scans, 40,000 to 200,000 withdrawn sightings left CONTENTS under half a second. With 62,000 withdrawn from containers that were never scanned off or emptied, the lists took 1 to 1.8 s, much as before. So the 3 to 7 s that README.md warns of wasn't seen in that one run.
