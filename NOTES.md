# Notes

## Open questions about the spec
- **What explains a gap?** Here, only the fridge's own readings do. Stock in a silent fridge is held. If the fridge comes back with a complete log, there was no gap, and the hold lifts by itself. If the log has a hole, only a pharmacist lifts it.
- **Is too cold as bad as too warm?** The spec gives a product one permitted time outside its limits, so both draw on it, however far outside they are. For a vaccine that one frost ruins, a pharmacist has to reject the stock.
- **What about time on the road?** It all counts as exposure, unless the nurse says that the stock went in a cool box. Then the trip is a gap, for a pharmacist to decide.
- **Should expiry dates hold stock?** The spec doesn't mention them, so "usable" speaks only of the cold chain.
- **Is a nurse tied to one clinic?** Not here. Any nurse can record a movement anywhere in the region, and the ledger says who did.

## Rules that must always hold
1. A dose never loses warm time: not by cooling, not by a move, and not by a split.
2. Stock with an unexplained gap in its readings stays held until a pharmacist decides.
3. Stock that has been outside its limits for longer than permitted is never shown as usable.
4. No dose appears or vanishes: a lot's stock is what was delivered, less what was recorded as removed.
5. No fridge is given more doses than it has room for, counting those on their way to it.
6. A plan sends stock only to healthy fridges, and the stock with the least tolerance left gets the room first.

## Other rules that a user would notice
- Limits include both their ends, and stock whose exposure equals its allowance is still usable.
- Times are rounded down to whole seconds. A movement happens when it's recorded, and can't be backdated.
- A gap isn't exposure until a pharmacist says how much of it counts, even if the fridge was warm at both ends. Until then, all of it is taken off the tolerance left.
- A pharmacist can't release stock that's still in a silent fridge. It has to be moved, or the fridge has to come back.
- If a fridge's log comes after a release, and shows more exposure than the pharmacist charged, the rest is added.
- Revising a product doesn't judge old readings again. A new allowance applies at once, so raising it can make over-exposed stock usable. After narrowing the limits, a pharmacist has to add exposure or reject stock by hand.
- A decision covers one batch, and not those that were split from it earlier.
- A plan also empties a fridge that's too cold, and takes a product out of a healthy fridge whose reading is outside that product's limits. It leaves out rejected and over-exposed stock. Of two batches with the same tolerance, the older goes first.
- A plan doesn't estimate how long a trip takes, and keeps no room until a nurse records the transfer.
- Every dose takes the same room. Held doses keep theirs until they're removed.
- Lot codes ignore case, and belong to one product.
- Products, clinics and fridges are never removed. To retire a fridge, empty it and set its capacity to 0.
- Someone who forgets their password is disabled and invited under a new name. An admin can't reset it.
