# Notes

## Open questions about the spec
- **May a bag go inside a bag?** We assumed not. A label says its kind, and a thing only goes into a larger kind: parcel, bag, cage, truck. Levels may be skipped.
- **How is a reused bag recognized when nobody scanned it as empty?** A bag counts as sealed once it's loaded into something or sighted at another depot, and the next parcel that goes in or comes out ends the trip of those inside. So topping up a bag that's already in its cage reads as reuse. We chose to lose an inference there rather than risk a false one.
- **Does the same go for cages and trucks?** We assumed not, since they take on and drop freight along a route. Only an EMPTY scan ends the trip of everything in one.
- **Can a wrong scan be withdrawn, and how long are scans kept?** The spec says neither. Scans are kept for good, and a mistake is corrected by scanning again.

## Rules that must always hold
1. A direct scan always outranks an inferred position.
2. Nothing is ever inside itself, or in two containers at once.
3. A reused bag never passes its new journeys on to the parcels it carried before.
4. A parcel is assumed to go wherever its containers go, until a scan says otherwise. What that scan contradicts is retracted.
5. It makes no difference how late, in what order or how many times scans arrive.
6. A scan that was acknowledged is never lost.
