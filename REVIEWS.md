# Reviews

## 2027-01-08, at e6eafea

I found two small bugs, both in which strikes a cancellation brings. I found no lost data, miscounted dose, panic or way past a role.

### What I tried
- 480 random histories of three fridges on the built server, with late logs, holes, frosts, splits, redirections, cool boxes and cancellations. In half, each batch's exposure, gap and whether it was struck matched a separate calculation from its itinerary. The other half added wrong clocks, decisions and revisions, and were checked only for failed requests, of which there were none.
- Strangers, fridge keys on staff routes, demoted and disabled staff, repeats, and two admins disabling each other.
- Races for room, arrivals against cancellations, a kill during writes and then a cancellation, and a second server on the same data.
- Odd names, lot codes, dates, temperatures and cursors, exposure up to its ceiling, test/run.py, and a region of 150,000 batches.

### Bugs
Both use the usual settings, and a product with limits of 2 to 8 °C and absolute limits of 0 to 25 °C.

**1. After a release on the road, a cancellation lets a clearance stand in a fridge whose latest reading is a frost.**
- Input: a batch is in A, which reads −3 °C at 10:05 and then goes silent. At 10:30 a clearance gets `still_extreme`. A nurse sends the batch to B, a pharmacist clears it and releases its gap, and the nurse cancels the transfer.
- Right answer: the holds `fridge_silent` and `extreme_temperature`. NOTES.md says that if a batch was cleared on the road, and its fridge's latest reading is beyond the absolute limits, that reading strikes it again. The program does so if the release is left out.
- What it did: the only hold is `fridge_silent`, and `extremes` is null. The batch isn't in `GET /extremes`, and the plan gives it room. Once A sends a full log at 5 °C, it's usable. The harm is small, since the pharmacist did see that frost.

**2. A cancellation can strike a batch that was never struck or cleared, though the doses that stayed aren't.**
- Input: A hasn't reported yet. 10 doses are delivered there with `even_if_unsuitable`, and 4 are sent to B. A sends two late readings in one check-in: −3 °C from 5,000 seconds before the delivery, and 20 °C from 100 seconds before it. Neither strikes. A pharmacist lowers the absolute maximum to 15 °C, and the transfer is cancelled.
- Right answer: the 4 have just `limits_narrowed`, like the 6. By NOTES.md, a reading strikes by the limits that the product had when the batch met it, and cancelled doses get the strikes that they would have by staying.
- What it did: the 4 also have `extreme_temperature`, with one reading of 20 °C. This is rare, and errs toward holding stock.

### For the owner to decide
I saw each of these happen. They look deliberate, and NOTES.md or README.md names most of them, but they could hurt a user.

Stock that may be spoiled shows as usable, or nobody is told:
- **A late log after the last dose is given warns nobody.** All of a batch was administered, and its fridge then sent −10 °C from before that. The ledger has only `delivered` and `removed`.
- **One bad reading hides the rest of its check-in.** A frost that was sent along with a reading from the future was refused, and the stock stayed usable. It's held only when the fridge is overdue.
- **A fridge can be given limits that don't suit the doses of a transfer that's then cancelled.** With its stock on the road, A was set to −25 to −15 °C without `even_if_unsuitable`, which had been refused a moment before. The cancellation then left a 2 to 8 °C vaccine usable in a fridge that's told to freeze. The plan did offer to move it, but not when A was set to 0 to 15 °C. Should rule 8 count those doses for the hour?
- **Doses that are delivered while the server's clock is ahead aren't judged** until that time comes. After a clock that was two hours ahead was put right, they were still usable, with no exposure, after 90 minutes at 20 °C.
- **A recheck can make stock usable in a fridge that reads −3 °C,** just after the product is given an absolute minimum of 0 °C.
- **Rejecting a batch leaves usable the doses that were split from it earlier,** and the reply doesn't mention them.
- **A narrowing that would hold 150,000 batches gets 413,** so the wrong limits stay in force.
- **A temperature that a nurse reports isn't in the ledger** unless it strikes.

Good stock is held or lost:
- **A release of several holes can be charged twice in part.** A batch had 6 seconds in a silent fridge and 3 in a cool box, and the pharmacist charged 6. The late log showed just those 6, but exposure rose to 9, which made it `over_exposed`. Only the part of a charge that can't have been for another hole is set against a log, and NOTES.md doesn't say so.
- **A fridge that obeys a longer `reading_interval_seconds` can have all its stock held for a gap.** That happens if it learns of it from a check-in with no new reading, since its last one still falls due by the old `max_gap_seconds`.
- **A cancellation gets `no_room` if the fridge has filled up on record,** though the ticket puts the batch back regardless. This is the first open question in NOTES.md. Unless room is made within the hour, doses that never left are charged for a trip.
- **A plan can leave doses unplaced that it could have saved.** A hardy product took the only fridge that suited a frail one, while another that suited it stayed empty.

Also, README.md says that a repeat with an `Idempotency-Key` gets the first reply. For an invitation or a fridge's key it gets 409 `already_done`, so the admin has to ask for a new one.
