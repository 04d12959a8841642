# Limits

A query is refused as `too_many_scans` if it would make over 500,000 reads, or 3,000,000 for CONTENTS or SHORT. This page says roughly when that happens, and what the largest queries cost. [README.md](README.md) explains the words that it uses.

## TRACE, WHERE and MISSING
A very long ride is refused. That happens when something is never scanned off a truck that never gets an EMPTY, so that all of the truck's later scans pass down to it. It also befalls what's inside, including parcels that go in before the bag or the cage is next moved. WHERE and MISSING read the ride again for each level, so they're refused sooner.

These are roughly the most scans of the truck that are answered. Scans of the bag or the cage during the ride count too.

| Asked about | WHERE | MISSING | TRACE |
|-|-|-|-|
| A cage on a truck | 125,000 | 250,000 | 250,000 |
| A parcel in that cage | 83,000 | 125,000 | 250,000 |
| A parcel in a bag in that cage | 62,000 | 83,000 | 250,000 |

A late UNLOAD or EMPTY ends the ride, and the refusals with it. Give it the time when the thing really came off, since the ride is still read up to that time.

## CONTENTS and SHORT
A *stop* is a run of sightings at one depot, and a *full truck* has 10,000 parcels in 300 bags in 20 cages. Passing eight of a container's sightings down to an item counts as one read, but a list skips most of those in the middle of a stop.

After 100 daily trips, in a store of two million scans, CONTENTS of a full truck takes about a second, and so does SHORT over 50,000 scans. That holds whether or not the bags and cages are ever scanned off or emptied, if the bags are loaded for each trip. Both are still answered after 1,000 trips. A list that's near the limit takes from 1 to 11 seconds, and it's refused at roughly these sizes.

| Load | Refused at |
|-|-|
| A full truck that's sighted again and again | 700,000 sightings a second apart, 400,000 that are 30 seconds apart, or 9,000 an hour apart |
| A full truck that keeps changing depot | 1,000 stops, or 2,200 if each has just one sighting |
| A full truck whose cages are scanned on the way | 4,000 scans of each cage |
| Cages or a truck that never get an EMPTY | 3,000,000 scans of them in all, since a manifest reads back to each one's last EMPTY. If 10,000 loose parcels are scanned in and out of the same cages each day, that's day 150 |
| A full truck each day, whose bags are refilled without ever leaving their cages | Day 45, for CONTENTS |
| One bag | 7,000 parcels |
| One cage | 1,700 bags, or 300 bags and 4,000 loose parcels |
| Loose parcels | 1,000,000, or 750,000 that are each next SEEN. For 10,000 of those, 2,300 stops before they're SEEN |

An EMPTY for a time when a cage or a truck really was empty, however late it's sent, spares its later manifests all that came before.

## Withdrawn scans
Withdrawn scans don't count toward either limit. But a query has to step over them until the store next merges its files, so a great many can slow it for a while. With up to 200,000 withdrawn from a full truck and its cages, both lists still take under a second after 100 trips, if the bags and cages were scanned off on those. If they never were, and never emptied, that many can make CONTENTS take 2 seconds, and SHORT 3 or 4.

## Memory
A list of an ordinary load takes about 100 MB or less. With the longest labels, the largest trace takes about 750 MB, and the longest list 1.6 GB. A list that follows a truck through two million stops takes 3 GB. Those are for each query that's running, and one that the server hasn't the memory for has its connection reset.
