# Reviews

## 2027-01-09, of 2ddac91 (after VOID)
One bug was found: both lists refuse ordinary loads. No wrong answer, lost scan or panic was found.

### Bug: CONTENTS and SHORT are refused when a truck carries bags and loose parcels together
Each input starts with no scans. Times are on 2026-05-04, and the scans of a step are a second apart.

**CONTENTS.** LHR sends these 9,300 scans:
1. From 00:00, `LOAD parcel:i bag:j` for i in 0 to 5,999, where j is i / 20.
2. From 02:00, `LOAD bag:j truck:T` for the 300 bags.
3. From 03:00, `LOAD parcel:Li truck:T` for 3,000 loose parcels.

`CONTENTS truck:T` should give `OK 9300`. README.md says that a truck with 10,000 parcels in 300 bags is listed in about a second, and that loose parcels which aren't scanned again are only refused at 800,000. **It gave `ERR too_many_scans`,** so there's no manifest for the loaded truck, and a shorter span can't be asked for. With 2,000 loose parcels it's answered.

Bags alone do it too. Load 10,000 parcels into 1,000 bags, and those straight onto a truck, and sight it once at BHX. CONTENTS is answered. Then have BHX unload the bags, last in first out. CONTENTS for the time of that sighting is now refused.

**SHORT.** For each of three trucks, with labels of its own:
1. From 00:00, LHR loads parcels 0 to 9,899 into 300 bags, 33 to a bag.
2. From 03:00, LHR loads those bags and then 3,000 loose parcels onto the truck.
3. From 10:00, MAN unloads those 3,300 things in the reverse order.
4. From 15:00, MAN unloads the parcels from their bags in order, apart from 7, 107, 207 and so on.

That's 39,303 scans at MAN. `SHORT MAN` for the day should give the 297 parcels, each of which MISSING calls `opened`, since README.md says that SHORT over 50,000 scans takes about a second. **It gave `ERR too_many_scans`.** Asked in two parts, split at 16:23:20, it gives 153 and 144. With no loose parcels, it gives all 297 in 0.2 s.

### For the owner to decide
Each of these follows the written rules, but could hurt a user.
- **Putting a scan back "a microsecond" later can cause a false loss.** LHR sends `08:00 LOAD parcel:P bag:B`, `08:10 LOAD parcel:Q bag:B` and `08:10 LOAD bag:B truck:T`. It withdraws Q's LOAD by mistake, and sends it again at `08:10:00.000001`, as README.md suggests. P drops off the truck's manifest, and SHORT lists it as `refilled`. Sending it again at 08:10 gets `OK duplicate`, and Q stays `never_scanned`.
- **A VOID that matches nothing looks like one that worked.** BHX's VOID of LHR's scan gets `OK voided`, and the scan stands. This and the last are NOTES.md's open questions.
- **Cages that never get an EMPTY lose their manifests in time.** A truck carries 10,000 loose parcels in the same 20 cages each day, and every parcel and cage is scanned out. `CONTENTS truck:T` is answered on day 100, and is `too_many_scans` on day 150. README.md's sizes don't mention this.
- **A parcel that doesn't come out of such a cage is on no shortage list,** and WHERE has it follow the cage onward.
- **A bag that's tipped out with no scan lends its parcel one more journey.** If that happens at BHX, and the empty bag is refilled at MAN, the parcel is traced to MAN and goes on MAN's list.
- **A very long ride is refused,** at the sizes that README.md gives. The owner has accepted that before.

### What was tried, on the built server
- **Answers.** About 21,000 random histories of up to 250 scans, with ties, gaps of a microsecond and dates on both sides of 1970. Five depots sent them at once, shuffled, with repeats, VOIDs and restarts. All six million replies to the five queries matched a throwaway Python model. That was written after reading the code and src/model.tests, so it checks the store and the short reads more than the rules themselves.
- **Input.** Leap seconds, offsets, the years 0 and 9999, names that begin with other names, the longest name and line, CRLF, bad UTF-8, a last line cut short, strangers, a tracer's VOID and a shared token. Digits beyond the microsecond are dropped, so two scans that differ only there are one scan.
- **Data.** Twelve kills and stops under load, with the folder behind a link, lost none of 467,000 acknowledged scans and withdrawals. A table or the live journal that's cut short or missing is refused with exit code 4, and a second server with 3. VOID works on data from before the lists.
- **Speed after VOIDs.** In stores of two million scans, 40,000 to 200,000 withdrawn sightings left CONTENTS under half a second. With 62,000 withdrawn from containers that were never scanned off or emptied, the lists took 1 to 1.8 s, much as before. So the 3 to 7 s that README.md warns of wasn't seen in that one run.
