# Reviews

## 2027-01-08, at e6eafea

I found two small bugs, both in which strikes a cancellation brings. I found no lost data, miscounted dose, panic or way past a role.

### What I tried
- 480 random histories of three fridges on the built server, with late logs, holes, frosts, splits, redirections, cool boxes and cancellations. In half, each batch's exposure, gap and whether it was struck matched a separate calculation from its itinerary. The other half added wrong clocks, decisions and revisions, and were checked only for failed requests, of which there were none.
- Strangers, fridge keys on staff routes, demoted and disabled staff, repeats, and two admins disabling each other.
- Races for room, arrivals against cancellations, a kill during writes and then a cancellation, and a second server on the same data.
- Odd names, lot codes, dates, temperatures and cursors, exposure up to its ceiling, test/run.py, and a region of 150,000 batches.

### Bugs
Both use the usual settings, and a product with limits of 2 to 8 °C and absolute limits of 0 to 25 °C.

**1. After a release on the road, a cancellation lets a clearance stand in a fridge whose latest reading is a frost.**
- Input: a batch is in A, which reads −3 °C at 10:05 and then goes silent. At 10:30 a clearance gets `still_extreme`. A nurse sends the batch to B, a pharmacist clears it and releases its gap, and the nurse cancels the transfer.
- Right answer: the holds `fridge_silent` and `extreme_temperature`. NOTES.md says that if a batch was cleared on the road, and its fridge's latest reading is beyond the absolute limits, that reading strikes it again. The program does so if the release is left out.
- What it did: the only hold is `fridge_silent`, and `extremes` is null. The batch isn't in `GET /extremes`, and the plan gives it room. Once A sends a full log at 5 °C, it's usable. The harm is small, since the pharmacist did see that frost.

**2. A cancellation can strike a batch that was never struck or cleared, though the doses that stayed aren't.**
- Input: A hasn't reported yet. 10 doses are delivered there with `even_if_unsuitable`, and 4 are sent to B. A sends two late readings in one check-in: −3 °C from 5,000 seconds before the delivery, and 20 °C from 100 seconds before it. Neither strikes. A pharmacist lowers the absolute maximum to 15 °C, and the transfer is cancelled.
- Right answer: the 4 have just `limits_narrowed`, like the 6. By NOTES.md, a reading strikes by the limits that the product had when the batch met it, and cancelled doses get the strikes that they would have by staying.
- What it did: the 4 also have `extreme_temperature`, with one reading of 20 °C. This is rare, and errs toward holding stock.

### For the owner to decide
I saw each of these happen. They look deliberate, and NOTES.md or README.md names most of them, but they could hurt a user.

Stock that may be spoiled shows as usable, or nobody is told:
- **A late log after the last dose is given warns nobody.** All of a batch was administered, and its fridge then sent −10 °C from before that. The ledger has only `delivered` and `removed`.
- **One bad reading hides the rest of its check-in.** A frost that was sent along with a reading from the future was refused, and the stock stayed usable. It's held only when the fridge is overdue.
- **A fridge can be given limits that don't suit the doses of a transfer that's then cancelled.** With its stock on the road, A was set to −25 to −15 °C without `even_if_unsuitable`, which had been refused a moment before. The cancellation then left a 2 to 8 °C vaccine usable in a fridge that's told to freeze. The plan did offer to move it, but not when A was set to 0 to 15 °C. Should rule 8 count those doses for the hour?
- **Doses that are delivered while the server's clock is ahead aren't judged** until that time comes. After a clock that was two hours ahead was put right, they were still usable, with no exposure, after 90 minutes at 20 °C.
- **A recheck can make stock usable in a fridge that reads −3 °C,** just after the product is given an absolute minimum of 0 °C.
- **Rejecting a batch leaves usable the doses that were split from it earlier,** and the reply doesn't mention them.
- **A narrowing that would hold 150,000 batches gets 413,** so the wrong limits stay in force.
- **A temperature that a nurse reports isn't in the ledger** unless it strikes.

Good stock is held or lost:
- **A release of several holes can be charged twice in part.** A batch had 6 seconds in a silent fridge and 3 in a cool box, and the pharmacist charged 6. The late log showed just those 6, but exposure rose to 9, which made it `over_exposed`. Only the part of a charge that can't have been for another hole is set against a log, and NOTES.md doesn't say so.
- **A fridge that obeys a longer `reading_interval_seconds` can have all its stock held for a gap.** That happens if it learns of it from a check-in with no new reading, since its last one still falls due by the old `max_gap_seconds`.
- **A cancellation gets `no_room` if the fridge has filled up on record,** though the ticket puts the batch back regardless. This is the first open question in NOTES.md. Unless room is made within the hour, doses that never left are charged for a trip.
- **A plan can leave doses unplaced that it could have saved.** A hardy product took the only fridge that suited a frail one, while another that suited it stayed empty.

Also, README.md says that a repeat with an `Idempotency-Key` gets the first reply. For an invitation or a fridge's key it gets 409 `already_done`, so the admin has to ask for a new one.

## 2027-01-08, a second review, at 05df249

I found one small bug, which is a missing entry in the ledger. The code hasn't changed since the review above, so its bugs and questions are still open, and I don't repeat them.

### What I tried
- **Upgrades** from builds of all three earlier layouts, in the middle of 180 random histories, and of a first-layout region with 100,000 batches and 16 million readings. Nothing was lost. The previous build refuses the new data.
- **Decisions,** in those histories and in 180 more with a kill halfway. I replayed each ledger against the stock, and checked from each batch's itinerary that no strike or narrowing was missed. Where no product was revised, I checked its exposure and gap too.
- **Cancellations,** in 2,000 pairs of cancelled doses and doses that stayed, with fast and slow fridge clocks, revisions and new settings. Their holds and `extremes` always matched. Here and above, exposure and gaps differed only as NOTES.md says they do when a warm reading ends a hole that the transfer fell in.
- **Plans** for 40 random regions, against a separate planner, and then carried out in any order. I also carried out one of 50,000 transfers, and asked for 300 large plans at once. Of those, 36 got 503, and check-ins stayed fast.
- **Data files** that were removed, cut short, corrupted, swapped for older ones, replaced while in use or reached by a link, and a journal that couldn't grow. The server refused to start or gave an error wherever data was lost, with one exception that's listed last below.
- Misspelt and repeated fields, ranges of readings, paging while a list shrinks, accented names, reused idempotency keys, and README.md's example.

I didn't change the server's clock, or wait out the hour for a cancellation.

### Bug
**A cancellation leaves a narrowing out of the ledger if the batch is already held for an earlier one.**
- Input: a product has limits of 2 to 8 °C, and a batch of it is in A, which reads 7.5 and then 5 °C. A pharmacist revises the limits to 2 to 7 °C, which holds it. A nurse sends it to B, and A reads 5, 2.5 and 5 °C. The limits are revised to 3 to 7 °C, and the nurse cancels the transfer.
- Right answer: a second `limits_narrowed` in its ledger, at the cancellation. NOTES.md says that each later narrowing that catches a batch "is entered in the ledger even if it's still held", and that the cancellation "is when the ledger gets it". The program does enter it if the batch is never sent, or if it wasn't already held.
- What it did: the ledger is `delivered`, `limits_narrowed`, `sent` and `transfer_cancelled`. The batch is still held, but nothing on it or in its ledger shows that it was also too cold. One recheck, for the warm reading, makes it usable.

### For the owner to decide
I saw each of these happen, and each could hurt a user. Those marked † aren't spelled out in NOTES.md or README.md.

Stock that may be spoiled shows as usable:
- **Doses that never left lose their fridge's frost, unless the transfer is cancelled.** † 4 of 10 doses were sent, and A then read 5, −5 and 5 °C. The 4 were redirected to A and arrived there, and were usable beside the 6 that were struck. After `too_late`, a trip like that is the only way to put them back.
- **A reading that's overtaken by the next is dropped, even a frost.** A's −10 °C came just after its next reading of 5 °C, and got `out_of_order`. The good readings were close enough to leave no gap, so the stock stayed usable, and staff can see no trace of the frost.
- **Correcting a mistyped `max_gap_seconds` doesn't help with a fridge that has died.** After 900,000 was put right, the fridge still showed as healthy, and its stock as usable for ten more days. Its next reading left no gap.
- **A pharmacist can lift a hold for something that they haven't seen.** † A recheck doesn't say which narrowing it's for, and the batch looks the same after a second one. And a clearance for one reading of −3 °C, when sent again, also cleared a later reading of −3 °C.
- **A delivery isn't compared with what's known of its lot code.** † The same code was accepted under a second product, as a second lot with that product's limits, though NOTES.md says that lot codes "belong to one product". Rejected doses that were removed as `miscounted` and delivered again were usable.
- **Raising an allowance makes over-exposed stock usable, with no entry in its ledger.** So a typing slip frees it unnoticed.
- **Narrowing a product past its fridge's settings warns nobody.** † A product that was revised to 4 to 6 °C stayed in a fridge that's told to keep 2 to 8 °C, and wasn't in the plan.
- **When the store is full, a rejection gets 507,** so the fridge goes on showing that batch as usable until its reading is overdue.

Good stock is held or lost:
- **A plan can give the last room to doses that can't survive the trip.** Doses with 10 seconds left were sent about 600 km, and sound ones were left unplaced in the warm fridge.
- **Giving absolute limits to a product with stock from the first layout holds all of that stock.** The revision's reply doesn't say so, and each of the 100,000 batches would need its own recheck.
- **A nurse can make a fridge's check-ins fail.** After 400 moves and 800 splits of one batch between two silent fridges, a log of 1,000 readings got 422. A single reading still went through.

Access and data:
- **An admin who has been disabled can come back.** They had invited a spare admin and kept the code. With it they joined, and disabled the admin who had shut them out. It took a restart with a new `ADMIN_NAME` to undo.
- **A journal that's cut short after a crash opens without its last changes.** † With 3,000 bytes gone, five rejected batches were usable again, and only the server's log mentioned a torn end. That's Stet's store, which can't tell it from an unfinished write. After a clean stop, it refuses the same cut.
