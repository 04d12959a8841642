# Notes

## Open questions about the spec
1. **Should one missed arrival take a cage off its truck?** A cage is loaded at LHR, and its truck is seen at BHX and then GLA. In between, the cage is scanned on board at MAN, where the truck's scan is missed. Today BHX is retracted, and the cage and its parcels count as off the truck from LHR on, so MISSING points there. The alternative is to keep the earlier stops and leave the cage aboard, which would hide a cage that really was misloaded.
2. **Should an UNLOAD undo an inferred exit?** If that cage is then scanned off the same truck at GLA, the exit and the retraction still stand. Likewise, a parcel whose bag was topped up, and which is later scanned out of that bag, is in no bag for WHERE and has none of its journey, and TRACE has no `left` line to say why. The alternative is to take an UNLOAD as proof that the item was inside all along. That would settle most of question 1, but pass a reused bag's journey on if the parcel's second loading was missed.
3. **Should a cage that's still being scanned count as astray?** If its truck is emptied at BHX and the cage later drops parcels at MAN, with no loading between, MISSING for a parcel in it names the cage and BHX. The alternative is to guess MAN.
4. **What should a very long ride answer?** Something that's never scanned off a truck that never gets an EMPTY is refused as `too_many_scans` once the truck has had about 250,000 more scans, or 125,000 for WHERE. If it's a bag or a cage, so are the parcels that go into it before it's next moved. A late UNLOAD or EMPTY ends that. The alternatives are a higher limit, or giving up on a ride after some time.

## Rules that must always hold
1. A direct scan always outranks an inferred position.
2. Nothing is ever inside itself, or in two containers at once.
3. A reused bag never passes its new journeys on to the parcels it carried before.
4. A parcel is assumed to go wherever its containers go, until a scan says otherwise. What that scan contradicts is retracted.
5. It makes no difference how late, in what order or how many times scans arrive.
6. A scan that was acknowledged is never lost.
7. A missed scan of a bag coming off at its destination doesn't cost its next parcels their journey, once the mistaken movements are retracted.

## Other rules that a user would notice
- Scans are kept for good and can't be withdrawn. A mistake is corrected by scanning again.
- Scans of one label with the same time are taken in this order: unloads from the outside in, EMPTY, SEEN, and loads from the inside out. Any tie that's left goes by spelling, so of two loads at one moment, the container that sorts last wins.
- A sighting only passes down. A parcel's scan says nothing about where its bag or its neighbors are, unless it names the bag.
- Once something is out of a container, only a LOAD puts it back. An UNLOAD with no LOAD before it infers nothing about the time before.
- A trace shows `retracted` for a movement that a direct scan contradicts. One that a late scan shows was never grounds for an inference, as when the bag turns out to have been unloaded first, just disappears.
- Sealing goes by whether a sighting stands for the bag. If a parcel's own scan retracts one, it still stands for the bag and the other parcels, and that parcel is out as `found_elsewhere`, never as `opened` or `refilled`.
- MISSING names a container that went astray only if the evidence is later than the item's own last scan. A container that was scanned out, or whose own answer is a `guess`, didn't go astray.
- Loading an item again into the container that it's in starts a new ride, and its trace has a `left` line for the old one.
- If an item's last move is an UNLOAD, MISSING gives that scan, even if its container's trip had ended earlier.
