# Notes

## Rules that must always hold
1. A direct scan always outranks an inferred position.
2. Nothing is ever inside itself, or in two containers at once.
3. A reused bag never passes its new journeys on to the parcels it carried before.
4. A parcel is assumed to go wherever its containers go, until a scan says otherwise. What that scan contradicts is retracted. Refilling a bag where it was loaded, after an EMPTY ended its ride, contradicts nothing.
5. A missed scan of a bag coming off at its destination doesn't cost its next parcels their journey, once the mistaken movements are retracted.
6. An item that's next scanned off the cage or truck it went into is never taken out of it on the way just because the container had no scan at a new stop.
7. It makes no difference how late, in what order or how many times scans and VOIDs arrive.
8. A scan or a VOID that was acknowledged is never lost. A scan counts until its own depot sends a VOID that names it, and then has no effect on any answer.
9. MISSING never says that an item went astray inside a container that has since been scanned at another depot.
10. CONTENTS and WHERE never disagree about what's inside what.
11. SHORT never lists something that has since been scanned, or a parcel that the depot last sighted and that hasn't moved since. It leaves out no other loss that meets its rules.
12. A list is given whole or refused. It's never cut short, and never has an item twice.

## Other rules that a user would notice
- Scans are kept for good, and a withdrawn one stays on disk.
- Scans of one label with the same time are taken in this order: unloads from the outside in, EMPTY, SEEN, and loads from the inside out. Any tie that's left goes by spelling, so of two loads at one moment, the container that sorts last wins.
- A sighting only passes down. A parcel's scan says nothing about where its bag or its neighbors are, unless it names the bag.
- Once something is out of a container, only a LOAD puts it back. An UNLOAD with no LOAD before it infers nothing about the time before.
- Loading an item again into the container that it's in starts a new ride, and its trace has a `left` line for the old one.
- An UNLOAD only vouches for the item's own ride, so a bag's UNLOAD from its cage says nothing about whether the cage stayed on its truck. Nor does it vouch for a scan at the very moment of an EMPTY at another depot. That scan still retracts the leg, as it would if the container were next seen there.
- Only LOADs decide whether an UNLOAD is trailing, whatever other UNLOADs came between. A LOAD with the very same time comes after it.
- If an item's new truck was seen at another depot between the item's LOAD and a trailing UNLOAD, the item stayed behind, by rule 1.
- A bag hasn't come home if it had a trailing UNLOAD between its LOAD and its refill, so the refill retracts its journey.
- A trace shows `retracted` for a movement that a direct scan contradicts. One that a late scan shows was never grounds for an inference, as when the bag turns out to have been unloaded first, just disappears.
- Sealing goes by whether a sighting stands for the bag. If a parcel's own scan retracts one, it still stands for the bag and the other parcels, and that parcel is out as `found_elsewhere`, never as `opened` or `refilled`.
- MISSING names a container that went astray only if the evidence is later than the item's own last scan. A container didn't go astray if it was scanned out, or if its own answer is a `guess`. Once one has moved on, coming back to the evidence's depot doesn't make it astray again.
- If an item's last move is an UNLOAD, MISSING gives that scan, even if its container's trip had ended earlier.
- SHORT for a word that couldn't be a depot's name is `never_scanned`, like any other depot that has sent nothing. A bad span is refused first.
