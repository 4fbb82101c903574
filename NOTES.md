# Notes

## Open questions about the spec
- **What explains a gap?** Here, only the fridge's own readings do. Stock in a silent fridge is held. If the fridge comes back with a complete log, there was no gap, and the hold lifts by itself. If the log has a hole, only a pharmacist lifts it.
- **Is too cold as bad as too warm?** The spec gives a product one permitted time outside its limits, so both draw on it, however far outside they are. For a vaccine that one frost ruins, a pharmacist has to reject the stock.
- **What about time on the road?** It all counts as exposure, unless the nurse says that the stock went in a cool box. Then the trip is a gap, for a pharmacist to decide.
- **Should expiry dates hold stock?** The spec doesn't mention them, so "usable" speaks only of the cold chain.
- **Is a nurse tied to one clinic?** Not here. Any nurse can record a movement anywhere in the region, and the ledger says who did.

## Rules that must always hold
1. A dose never loses warm time: not by cooling, not by a move, and not by a split.
2. Stock with an unexplained gap in its readings stays held until a pharmacist decides.
3. Stock that has been outside its limits for longer than permitted is never shown as usable.
4. No dose appears or vanishes: a lot's stock is what was delivered, less what was recorded as removed.
5. No fridge is given more doses than it has room for, counting those on their way to it.
6. A plan sends stock only to healthy fridges, and the stock with the least tolerance left gets the room first.
