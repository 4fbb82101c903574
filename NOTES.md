# Notes

## Open questions about the spec
None.

## Rules that must always hold
1. A dose never loses warm time: not by cooling, not by a move, and not by a split. Neither silence, a hole nor a release takes away the time that a warm or cold reading counts for.
2. Stock with an unexplained gap in its readings stays held until a pharmacist decides.
3. Stock that has been outside its limits for longer than permitted is never shown as usable.
4. No dose appears or vanishes: a lot's stock is what was delivered, less what was recorded as removed.
5. No fridge is given more doses than it has room for, counting those on their way to it.
6. A plan sends stock only to healthy fridges, and the stock with the least tolerance left gets the room first.
7. Stock that met a reading beyond a limit that was then narrowed isn't usable until a pharmacist has rechecked it.
8. No fridge is given limits that don't suit its stock, or doses whose transfer from it can still be cancelled, unless a pharmacist insists.
9. Stock that was struck by a reading beyond its absolute limits is never usable, wherever it goes and however it's split, until a pharmacist clears it.
10. No stock is held for `extreme_temperature` unless a reading beyond its absolute limits struck it.
11. A cancellation puts a batch only in the fridge where its trip began, and only within the hour.
12. A trip that ended in an arrival is charged in full, and can't be cancelled.
13. Time on a trip that arrives where it began holds the doses until a pharmacist decides.
14. No lot code is given to a second product unless someone insists.

## Other rules that a user would notice

### Time and exposure
- "Usable" speaks only of the cold chain, and not of expiry dates.
- Limits include both their ends, and stock whose exposure equals its allowance is still usable. Too cold draws on the same allowance as too warm, however far outside the limits either is.
- Times are rounded down to whole seconds. A movement happens when it's recorded, and can't be backdated.
- A reading that's dated up to a minute ahead counts up to its date. Doses that leave in that minute can be charged for it again as part of their trip.
- If the server's clock was ahead and is put right, doses that were delivered or arrived meanwhile aren't judged until the time that they were stamped with, and can show as usable in a warm fridge. A fridge that followed that clock is refused until then. A pharmacist has to go through those batches by hand.

### Gaps and releases
- Only a fridge's own readings explain a gap. If a silent one comes back with a complete log, there was no gap, and the hold lifts by itself. One whose check-ins keep being refused counts as silent.
- A hole isn't a gap for doses that left before the reading was overdue, so switching off an emptied fridge doesn't hold what it had. If the reading on either side is outside the limits, their part of the hole is exposure. So a log with a hole lifts the hold on rescued doses, if it reaches to within `max_gap_seconds` of when they left.
- A new `max_gap_seconds` applies from the next reading that the service gets, even one from a late log. Each reading keeps the one that it came under, both for when the next falls due and for whether it's near enough to a stay to strike. So shortening it does nothing for a fridge that has already stopped reporting.
- A gap isn't exposure until a pharmacist says how much of it counts, even if the reading that ends it is warm. They can't release stock that's still in a silent fridge: it has to be moved, or the fridge has to come back.
- If a fridge's log comes after a release, and shows more exposure in the released time than the pharmacist charged, the rest is added. Holes in that time stay decided. Nobody is told if it shows that doses were over-exposed before they were administered.
- A release doesn't decide the provisional time before its gap. If a late cool reading or wider limits then leave that time in a hole, it's a new gap, and the stock is held again.

### Readings that a batch meets, and strikes
- The reading just before a stay is the latest that's dated no later than its start, or that the service had by then. A late log can replace it, but any strike from it stands. A reading that's replaced within its own check-in was never met, and doesn't strike.
- The reading just after a stay is the first to come once the doses have left that's dated no earlier than that. So if they leave in the second of a reading that had already come, it's the next one.
- A reading that was too early or too late to strike has still been met, so a narrowing holds the batch for it. If it's the fridge's latest, it also stops a clearance there, however old it is.
- A reading strikes by the absolute limits that the product has when the batch meets it, even if it was taken earlier. So after a narrowing and a recheck, stock can be usable in a fridge whose latest reading is beyond them, until the next one.
- The ledger's `extreme_temperature` has the extremes after the whole check-in. More strikes while the batch is held add no entry, and nor does a split.

### Revisions and decisions
- Revising a product leaves confirmed exposure as it is. Its new limits judge all the time since each fridge's latest reading, so provisional time can grow or vanish, and a new allowance applies at once. The ledger has only the `limits_narrowed` holds that a revision causes.
- A product's absolute limits can be widened, but not taken away, even by `absolute_limits: null`.
- A decision covers one batch, and not those that were split from it earlier.
- Neither a recheck nor a clearance makes a batch forget what it met. Each later narrowing that catches it holds it again, and is entered in the ledger even if it's still held.

### Cancellations
- The exposure, gaps, strikes and `limits_narrowed` hold that a cancellation brings go by the limits and settings of their time. None of them shows until the cancellation, which is when the ledger gets them. It enters `limits_narrowed` once if any narrowings ruled out readings that the batch only now meets, even if it's already held. So a narrowing that also caught it on the road, for an earlier reading, is entered both times.
- A cancellation takes back no confirmed exposure. So if a warm reading ends a hole that the transfer fell in, any time that it was charged for before the transfer stays exposure, and the rest of the hole is a gap.
- A decision that was made on the road outlasts a cancellation, but only for what the pharmacist could see, so the fridge's later readings can hold the batch again. If they released time in a silent fridge, the cancellation starts a second stay there, from the transfer, and a reading next to that moment can strike both.
- If a batch was cleared on the road, and its fridge's latest reading is beyond its absolute limits, a cancellation has that reading strike it again, since it couldn't have been cleared there. That's so however old the reading is, but adds nothing to a batch that has been struck since.

### Plans and room
- A plan also empties a fridge that's too cold, and takes a product out of a healthy fridge whose reading is outside that product's limits. It gives no room to rejected or over-exposed stock.
- Each batch takes the nearest room in turn, and of two with the same tolerance, the older goes first. So a hardy product can fill the only fridge that suits a later one, though it had another choice.
- A plan doesn't estimate how long a trip takes, and keeps no room until a nurse records the transfer.
- Every dose takes the same room. Held doses keep theirs until they're removed, and until then the fridge's new limits have to suit them too.

### Records
- Products, clinics, fridges and lots are never removed, and readings and the ledger are never rewritten. To retire a fridge, empty it and set its capacity to 0. A code that was first delivered under the wrong product stays taken, so the right one needs `even_if_code_is_taken` once.
- Removed doses come back only as a new delivery, with whatever exposure the nurse enters.

### Staff and keys
- Any nurse can record a movement anywhere in the region, and the ledger says who did.
- Staff and fridges have no quotas, so that a real movement is never refused. One nurse's account can make a fridge's check-ins too slow, with about 1,200 transfers between silent fridges. The key of a fridge that has never reported can fill the disk with ancient readings.
- An admin is in effect trusted with stock, since they can use a pharmacist's invitation themselves, or issue a fridge's key and send readings with it. The invitations and keys that they made outlast them, so if they can't be trusted, go through the staff list and renew the keys.
- An admin can disable or change the role of anyone but themselves, including other admins. They can't reset a password, so someone who forgets theirs is disabled and invited under a new name.

### Data that an earlier version saved
- A batch that was saved before the service kept what it met, or is split from one, is held by any narrowing, which includes giving its product absolute limits.
- A trip that began before the service had cancellations gets `too_late`. One that began before the service treated a return as a gap is charged like any other if it arrives where it began. On one that began before it noted clearances on the road, any reading beyond the absolute limits since the transfer counts as a clearance.
