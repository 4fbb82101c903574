# Clinic Fridge Exposure Ledger

An HTTP service that tells clinic fridges which vaccine stock to show as usable or held. It adds up the time that each dose has spent outside its temperature limits, carries that through moves and splits, and proposes transfers when a fridge warms or goes silent. NOTES.md has its rules and open questions.

## Running it

    stet build
    ADMIN_NAME=admin ADMIN_PASSWORD='a long password' tmp/main

It listens on `HOST`:`PORT` (127.0.0.1:8080), and keeps its data in `DATA` (data/), which nothing backs up. It trusts its machine's clock, so keep that right. If no admin can get in, start it with a new `ADMIN_NAME`. With curl and jq, this stocks a fridge, warms it, and moves the stock to another:

```sh
api() { curl -sS "127.0.0.1:8080$2" ${1:+-H "Authorization: Bearer $1"} ${3:+--json "$3"}; }
log_in() { api '' /login '{"name":"'$1'","password":"a long password"}' | jq -r .token; }
check_in() { api $1 /check-in '{"readings":[{"at":"'$(date -u +%FT%TZ)'","celsius":'$2'}]}'; }

admin=$(log_in admin)
code=$(api $admin /staff '{"name":"pilar","role":"pharmacist"}' | jq -r .code)
api '' /join '{"code":"'$code'","password":"a long password"}'
pilar=$(log_in pilar)

clinic=$(api $admin /clinics '{"name":"Soria Norte","latitude":41.77,"longitude":-2.47}' | jq -r .id)
a=$(api $admin /fridges '{"name":"A","clinic":"'$clinic'","capacity":500}' | jq -r .id)
b=$(api $admin /fridges '{"name":"B","clinic":"'$clinic'","capacity":500}' | jq -r .id)
key_a=$(api $admin /fridges/$a/key '{}' | jq -r .key)
key_b=$(api $admin /fridges/$b/key '{}' | jq -r .key)
check_in $key_a 5; check_in $key_b 4.5

mmr=$(api $pilar /products '{"name":"MMR","limits":{"min_celsius":2,"max_celsius":8},"allowed_outside_seconds":21600}' | jq -r .id)
api $pilar /deliveries '{"product":"'$mmr'","lot_code":"AB123","fridge":"'$a'","doses":40}'

sleep 2; check_in $key_a 11.5 | jq .stock
transfer=$(api $pilar /transfer-plan | jq -c '.proposals[0].transfer')
batch=$(api $pilar /transfers "$transfer" | jq -r .id)
api $pilar /batches/$batch/arrival '{"fridge":"'$b'"}' | jq .
```

## How stock is judged

A *batch* is doses of one lot that have always been together. Moving some of them makes a new batch with the same history.

The time between two readings is exposure if either is outside the product's limits. If they're further apart than the fridge's `max_gap_seconds`, it's a *gap* instead. But a reading outside the limits always counts until the next is taken or falls due, so then only the time after that is a gap. Readings that come late still count against doses that have since left, even after a release. A batch is usable unless it has one of these `holds`:

| Hold | Why | What lifts it |
|-|-|-|
| `over_exposed` | Its `exposure_seconds` and `provisional_seconds` (the time that a latest reading outside the limits counts for) are over the allowance | Nothing, once readings confirm it, short of a revised allowance |
| `gap` | Some of its past has no readings | A pharmacist's release, or the missing log of a silent fridge that it left |
| `fridge_silent` | Its fridge's reading is overdue | That fridge's readings, which may leave a gap |
| `in_transit` | It's on its way to the fridge that lists it | Its arrival, or a cancellation |
| `limits_narrowed` | A revision narrowed its product's limits, or added or narrowed its absolute limits, and it had met a reading beyond that new limit | A pharmacist's recheck |
| `extreme_temperature` | A reading beyond its product's `absolute_limits` has struck it | A pharmacist's clearance |
| `rejected` | A pharmacist said so | Nothing |

A batch has *met* every reading received so far from its stays in fridges, with the one just before and the one just after each, and any `celsius` that was reported for it. A revision doesn't judge those again, so `limits_narrowed` changes neither the tolerance left nor the plan.

A reading beyond the absolute limits *strikes* a batch as the batch meets it, whatever allowance it has left, unless it was taken more than `max_gap_seconds` before the doses came or after they left. The batch's `extremes` are the `coldest_celsius`, the `warmest_celsius` and the number of `readings` that have struck it since it was last cleared, or null. A reading counts once for each stay that it strikes. A plan gives struck stock no room, and lists it as unplaced if its fridge has failed.

A trip is all exposure, unless the nurse says that it was `in_cool_box`, or it arrives at the fridge where it began. Then all of it is a gap, however long it took and however it was redirected or split. Doses that come back may never have left the shelf, but **that fridge's readings in between don't strike them,** so the pharmacist has to read those (`GET /fridges/:id/readings`) before a release. Only the readings just before and after a stay can strike, as on any move.

A transfer that never set off can be *cancelled* within 3,600 seconds of the trip's start, even if it was redirected. The batch goes back to the fridge where the trip began, and isn't charged for a trip. It's judged by that fridge's readings instead, like doses that stayed.

`tolerance_left_seconds` is the worst case: the allowance, less the exposure and all the time that's in doubt.

## Routes

Bodies are JSON, and `?` marks an optional field. Send an `Idempotency-Key` header to make a write safe to retry, and a repeat gets the first reply. A check-in needs none, and always gets a fresh one. Errors are `{"error": code, "message"}`. Lists are `{"items", "next"}`, and take `limit` (up to 1,000) and `from`, which is the last page's `next`.

**A fridge** has one route: `POST /check-in` with `{readings: [{at, celsius}]}`, where `celsius` has up to two decimals.
- The reply has `now`, `last_reading_at`, its `settings` and its `stock`. It has to show a batch as held once that batch's `usable_until` has passed.
- After an outage, it has to send its oldest readings first, up to 1,000 at a time. Repeats are ignored. Any other old reading gets 409 `out_of_order`, and so does a second, different one in the same second. One over a minute ahead gets 400 `future_reading`. Then none are saved, so it has to leave that reading out. An empty list always gets a reply, even if the disk is full.

| Who | Route | Body or query |
|-|-|-|
| Nurse or pharmacist | `POST /deliveries` | `product, lot_code, fridge, doses, exposure_seconds?, even_if_unsuitable?, even_if_code_is_taken?` |
| | `POST /transfers` | `batch, from, to, doses, even_if_unsuitable?`. For a batch in transit, this redirects it, and `from` is where it was going |
| | `POST /batches/:id/arrival` | `fridge, in_cool_box?` |
| | `POST /batches/:id/cancellation` | `note`. It gets 409 `not_in_transit`, then `too_late`, then `no_room` or `too_many_batches` if the fridge has filled up since |
| | `POST /batches/:id/removals` | `doses, note?, reason`: `administered` (refused if held), `administered_in_error`, `discarded`, `returned` or `miscounted` |
| | `POST /batches/:id/exposure` | `seconds, celsius?, note`, for exposure that no fridge saw |
| Pharmacist | `POST /products`, `PUT /products/:id` | `name, limits: {min_celsius, max_celsius}, allowed_outside_seconds`, and `absolute_limits?`, which have to include `limits`. A revision that leaves them out keeps them |
| | `PUT /fridges/:id/settings` | `limits, reading_interval_seconds, max_gap_seconds`, which start as 2 to 8 °C, 300 and 900, and `even_if_unsuitable?` |
| | `POST /batches/:id/release` | `gap` as the batch shows it, `note`, and `outside_seconds?`, which is the whole gap if it's left out |
| | `POST /batches/:id/recheck` | `outside_seconds`, which is added to its exposure, and `note`. It gets 409 `not_narrowed` without that hold |
| | `POST /batches/:id/clearance` | `extremes` as the batch shows them, and `note`. It gets 409 `no_extremes` without that hold, then `extremes_changed`, then `still_extreme` if it's in a fridge whose latest reading is beyond the absolute limits |
| | `POST /batches/:id/rejection` | `note` |
| Admin | `POST /clinics`, `PUT /clinics/:id` | `name, latitude, longitude` |
| | `POST /fridges`, `PUT /fridges/:id` | `name, capacity` in doses, and for a new one `clinic` |
| | `POST /fridges/:id/key` | `password`, unless they logged in within ten minutes. This ends the old key |
| | `POST /staff`, `PUT /staff/:id/role`, `DELETE /staff/:id` | `role` (`nurse`, `pharmacist` or `admin`), and for a new person `name` |
| All staff | `GET /transfer-plan` | `fridge?`. It has `proposals`, most urgent first, and what's `unplaced` |
| | `GET /extremes` | It lists the batches that are held for `extreme_temperature` and aren't rejected |
| | `GET /products`, `/products/:id`, `/clinics`, `/staff` | |
| | `GET /fridges`, `/fridges/:id`, `/fridges/:id/batches`, `/fridges/:id/readings` | `since?, until?` for readings |
| | `GET /lots`, `/lots/:id/batches`, `/lots/:id/ledger` | `code?` for lots |
| | `GET /batches/:id`, `/batches/:id/ledger` | Only the ledger outlasts a batch's last dose |
| | `POST /password`, `POST /logout` | `password, new_password` for the first |
| Anyone | `POST /join`, `POST /login`, `GET /healthz` | `code, password` to join, and `name, password` to log in |

A fridge *suits* a product if its latest reading is current and within its settings, and those are within the product's limits. A plan picks the nearest that does. A delivery or a transfer to any other needs `even_if_unsuitable`, or gets 409 `unsuitable_fridge`. So does changing a fridge's `limits` to ones that aren't within those of every product in it, on its way to it, or on a trip from it that isn't yet too late to cancel. A fridge takes up to 1,000 batches.

Lot codes ignore case. If another product has a lot with a delivery's code, even one with no doses left, and this product has none, the delivery gets 409 `lot_of_other_product`, after any other refusal. Two makers can use one code, so `even_if_code_is_taken` overrides that, and nothing else.

## What's proved, and what's tested

The proofs trust Stet's store and the server's clock. They don't cover how a route hands a request's fields to the proved code, how it writes the answer as JSON, or which refusal comes first. Those are only tested.

Below, a *stay* is a batch's time in one fridge. A *trip's account* is what the fridge that it began in has shown since: the exposure, gaps, strikes and `limits_narrowed` hold that the batch gets if the transfer is cancelled. It also notes any clearance on the road.

Proved of every change that any route saves (`State.rules`):
- A lot's batches add up to the doses delivered less those removed.
- A fridge's batches, with those on their way, never exceed its capacity.
- A batch never gains doses. A new one has no more than were split off or delivered for it.
- Each batch goes by its fridges' latest readings, and never by a stale copy.
- Narrowing a product's limits, or adding or narrowing its absolute limits, holds each batch that has met a reading beyond the new limit. If the reading is only in a trip's account, the hold waits for a cancellation.

Also proved of every change, even one that splits a batch:
- A batch's confirmed exposure never falls, and a rejection is never undone.
- Only a pharmacist lifts `limits_narrowed`, and the range of readings that a batch has on record never shrinks.
- A batch's `extremes` only grow until a pharmacist clears them, which changes nothing else in its history, but is noted in any trip's account.
- A batch gets new `extremes` only if they're beyond its product's absolute limits, or were when they entered the account of a trip that's now cancelled.
- Only a pharmacist shortens or clears a gap that's on record, or releases time in a silent fridge that the doses have left.
- Time in a fridge that no reading has judged stays with the doses until that fridge sends one. That includes provisional time, and the gap of doses that were rescued from a silent fridge.
- A trip's start never moves later, and when it ends all of it becomes exposure or a gap, unless it's cancelled.
- A trip keeps the fridge that it began in, however it's redirected, and if it arrives there all of it becomes a gap. That leaves out a trip that was saved before the service kept this.
- For as long as a trip can be cancelled, its account stays with that fridge, and loses nothing.
- A cancellation puts a batch only in that fridge, only within the hour, and with all that's in the trip's account.

Proved of the functions that decide:
- **Check-ins.** An accepted one gives just its new readings, once and oldest first, to every batch that has time to be judged in that fridge, with that batch's own limits. Each reading adds exactly the exposure or the gap that it shows, even to doses that have left, less what a release has covered. The batch has then met that reading. It forgets no other, unless this one replaces it as the reading just before a stay. The loop that takes a batch through the readings is only tested, and so is which check-ins are accepted.
- **Strikes.** A check-in strikes a batch exactly when the batch meets one of its readings that's beyond the absolute limits and near enough to the stay. So doses that were in the fridge as such a reading was taken are struck, even if they've left or been released. The figures that it leaves in `extremes` are only tested. A delivery or an arrival adds exactly the strike that the fridge's latest reading calls for, and a reported temperature strikes exactly when it's beyond the absolute limits.
- **Clearances.** One is accepted exactly when the batch has the extremes that were given, and isn't in a fridge whose latest reading is beyond its absolute limits. It lifts that hold, is noted in any trip's account, and changes nothing else about any batch.
- **Usable.** Doses are usable exactly when they're in a fridge with a current reading, have no gap, rejection, strike or `limits_narrowed` hold, and their confirmed and provisional exposure are within their allowance. Silence never lowers their provisional exposure. The tolerance left is the allowance less that exposure, the gaps, and any trip or silence so far.
- **Status.** A fridge is sent its own settings, the time of its latest reading, and a flag for each of its batches and no other. A flag, or a batch that staff see, has its product's name and its lot's code, and says `usable` exactly when the doses are. With no news, they stay usable up to `usable_until`. It's only tested that this time isn't needlessly early, and that the reply lists the right `holds`.
- **Deliveries.** One of a known product is accepted exactly when the fridge has room, it suits the product or the nurse insists, and the code isn't only other products' or the nurse insists on that. The new batch has the product, lot code (in either case), doses, fridge and exposure that were given. No lot's product or code changes, and no lot is made with any others. That no other route makes a lot isn't proved.
- **Removals.** One is refused exactly when the doses aren't there, or are held and would be `administered`. That it takes out the number that was given is only tested.
- **Moves.** A transfer sends exactly the doses asked for, and leaves the rest as they were. They take all their confirmed and provisional exposure, their whole gap, the readings that they've met, their `extremes`, and any rejection or `limits_narrowed` hold. An arrival adds exactly the trip, as a gap if it was in a cool box or is back where it began, and otherwise as exposure. A valid transfer or arrival isn't refused.
- **Cancellations.** One is accepted exactly when the batch is in transit, its trip is at most an hour old and still has its account, and the fridge that it began in has room. It adds just the exposure and the gap in that account, and changes no other batch. It doesn't make doses usable if they were over-exposed, or had a gap that no pharmacist has released. If the batch has no strike, and none in its account, the fridge's latest reading strikes it exactly when that's beyond the absolute limits and the account notes a clearance. It's only tested that a trip keeps its account for the whole hour, that nothing but a clearance makes that note, and that the account adds up to what doses that stayed would get. Of that sum, only the exposure or gap from a single reading is proved.
- **Releases.** One adds the exposure that it's given, leaves no gap, and takes no provisional time or strike away. If a late log shows exposure in the released time, no more of it is waived than the pharmacist charged. It's only tested that a charge waives nothing outside the time that it decided, and that a release needs the gap that the pharmacist saw.
- **Revisions.** One holds exactly the batches that have met a reading beyond a limit that it narrows or adds. If a trip's account has such a reading, it puts the hold in that account. It changes nothing else about any batch. A recheck adds the exposure that it's given, lifts that hold, and changes nothing else. That it's refused for a batch without the hold is only tested.
- **Settings.** They're accepted exactly when they leave the fridge's limits alone, or those are within the limits of every product in it, on its way to it, or on a trip from it that isn't yet too late to cancel, or the pharmacist insists.
- **Plans.** Each dose in a fridge that has failed, or whose reading is wrong for its product, is either moved or listed as unplaced, and no other is. Each proposal has its batch's product name and lot code. Stock goes only to healthy fridges that are set within its limits and have room, and none that's rejected, over-exposed or struck goes. Other doses are left only if the plan fills all such fridges, with doses or with batches, and gives none of that room to doses with more tolerance left. The order of the list, ties, choosing the nearest fridge and `?fridge=` are only tested.

Checked on every change, but not proved:
- Two new batches in one change don't draw on the same doses.
- Only a pharmacist changes a product, and nobody removes one.
- Staff don't change a fridge's latest reading.
- Readings and the ledger are never rewritten. They're kept in Stet's tables on disk, which are experimental.

Also only tested:
- The routes as a whole. src/region.tests draws readings (warm, cold, late, retried or from a fast clock), deliveries, splits, trips, cancellations, cool boxes, removals, decisions, changes of settings and limits, and power cuts. It also draws rescues with releases and late logs, single readings, strikes and clearances around short stays, long trips that end anywhere, and readings, decisions and revisions during trips that are then cancelled. It compares each batch, flag and plan, `GET /extremes`, and the number of `limits_narrowed` entries in each batch's ledger, with a minute-by-minute model, src/model.tests.
- That a revision keeps the absolute limits that it leaves out.
- Roles, fridge keys, the ledger's entries, races, and retries after crashes and disk faults. All staff may read all the data, so the only secrets are passwords, keys and invitation codes, which Stet's library keeps.
- Size. test/run.py sends the largest check-in, has a revision hold 10,000 batches, plans for a blackout of half a region, freezes all of it, and cancels the transfers of a full fridge. slow/large-region.sh, which the gate doesn't run, takes that up to 3,000 fridges. With 2,000 fridges and 100,000 batches, a plan took under a second, and the server under 200 MB. With 150,000 batches, all struck, reading every page of `GET /extremes` took two seconds. A check-in gets 422 if it takes over a second, which happened with 1,000 readings once 25,000 batches had left a silent fridge, and with a single reading at 60,000. A check-in also rewrites the batches that set off from its fridge in the last hour and haven't arrived, which took a quarter of a second for 10,000. New limits for a fridge took under a tenth of a second with 60,000 such batches. A revision held 10,000 batches in a quarter of a second and 80,000 in under three, during which other writes wait. At 150,000 it got 413 and changed nothing.
