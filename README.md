# Clinic Fridge Exposure Ledger

This is an HTTP service for a health region that keeps vaccines in fridges at many small clinics. It tells each fridge which of its stock to show as usable, and which as held.

Pharmacists enter each product's temperature limits and the time that it may spend outside them, which is its *allowance*. Nurses record deliveries and moves, and fridges send their readings. The service adds up each dose's time outside its limits, which is its *exposure*, and carries that wherever the dose goes. When a fridge warms or goes silent, it proposes transfers to healthy ones.

## Running it

Build the server and start it with a first admin:

    stet build
    ADMIN_NAME=admin ADMIN_PASSWORD='a long password' tmp/main

It listens on `HOST`:`PORT` (127.0.0.1:8080), and keeps its data in `DATA` (data/), which nothing backs up. It trusts its machine's clock, so keep that right. If no admin can get in, start it with a new `ADMIN_NAME`.

Then run this in bash, in a second terminal. It needs curl, jq and a server with no data yet.

```sh
api() { curl -sS "127.0.0.1:8080$2" ${1:+-H "Authorization: Bearer $1"} ${3:+--json "$3"}; }
log_in() { api '' /login '{"name":"'$1'","password":"a long password"}' | jq -r .token; }
check_in() { api $1 /check-in '{"readings":[{"at":"'$(date -u +%FT%TZ)'","celsius":'$2'}]}'; }

# The admin invites a pharmacist, who chooses a password.
admin=$(log_in admin)
code=$(api $admin /staff '{"name":"pilar","role":"pharmacist"}' | jq -r .code)
api '' /join '{"code":"'$code'","password":"a long password"}'
pilar=$(log_in pilar)

# The admin adds two fridges, and each sends a reading with its own key.
clinic=$(api $admin /clinics '{"name":"Soria Norte","latitude":41.77,"longitude":-2.47}' | jq -r .id)
a=$(api $admin /fridges '{"name":"A","clinic":"'$clinic'","capacity":500}' | jq -r .id)
b=$(api $admin /fridges '{"name":"B","clinic":"'$clinic'","capacity":500}' | jq -r .id)
key_a=$(api $admin /fridges/$a/key '{}' | jq -r .key)
key_b=$(api $admin /fridges/$b/key '{}' | jq -r .key)
check_in $key_a 5 > /dev/null; check_in $key_b 4.5 > /dev/null

# The pharmacist enters a vaccine, and puts 40 doses of it in fridge A.
mmr=$(api $pilar /products '{"name":"MMR","limits":{"min_celsius":2,"max_celsius":8},"allowed_outside_seconds":21600}' | jq -r .id)
api $pilar /deliveries '{"product":"'$mmr'","lot_code":"AB123","fridge":"'$a'","doses":40}' | jq .status

# Fridge A warms up, so the plan proposes fridge B, and the doses are taken there.
sleep 2; check_in $key_a 11.5 | jq .stock
transfer=$(api $pilar /transfer-plan | jq -c '.proposals[0].transfer')
batch=$(api $pilar /transfers "$transfer" | jq -r .id)
api $pilar /batches/$batch/arrival '{"fridge":"'$b'"}' | jq .
```

The last reply shows the 40 doses in fridge B. They're still usable, and have kept the two or three seconds of exposure that they got in A.

## How stock is judged

A *batch* is doses of one lot that have always been together. Moving some of them makes a new batch with the same history. A *stay* is a batch's time in one fridge, and a *trip* is its time between a transfer and an arrival.

The time between two readings is exposure if either is outside the product's limits. If they're further apart than the fridge's `max_gap_seconds`, it's a *gap* instead. But a reading outside the limits always counts until the next is taken or falls due, so then only the time after that is a gap. Readings that come late still count against doses that have since left, even after a release. A batch is usable unless it has one of these `holds`:

| Hold | Why | What lifts it |
|-|-|-|
| `over_exposed` | Its `exposure_seconds` and `provisional_seconds` (the time that a latest reading outside the limits counts for) are over the allowance | Nothing, once readings confirm it, short of a revised allowance |
| `gap` | Some of its past has no readings | A pharmacist's release, or the missing log of a silent fridge that it left |
| `fridge_silent` | Its fridge's reading is overdue | That fridge's readings, which may leave a gap |
| `in_transit` | It's on its way to the fridge that lists it | Its arrival, or a cancellation |
| `limits_narrowed` | A revision narrowed its product's limits, or added or narrowed its absolute limits, and it had met a reading beyond that new limit | A pharmacist's recheck |
| `extreme_temperature` | A reading beyond its product's `absolute_limits` has struck it | A pharmacist's clearance |
| `rejected` | A pharmacist said so | Nothing |

A batch has *met* every reading received so far from its stays in fridges, with the one just before and the one just after each, and any `celsius` that was reported for it. A revision doesn't judge those again, so `limits_narrowed` changes neither the tolerance left nor the plan.

A reading beyond the absolute limits *strikes* a batch as the batch meets it, whatever allowance it has left, unless it was taken more than `max_gap_seconds` before the doses came or after they left. The batch's `extremes` are the `coldest_celsius`, the `warmest_celsius` and the number of `readings` that have struck it since it was last cleared, or null. A reading counts once for each stay that it strikes. A plan gives struck stock no room, and lists it as unplaced if its fridge has failed.

A trip is all exposure, unless the nurse says that it was `in_cool_box`, or it arrives at the fridge where it began. Then all of it is a gap, however long it took and however it was redirected or split. Doses that come back may never have left the shelf, but **that fridge's readings in between don't strike them,** so the pharmacist has to read those (`GET /fridges/:id/readings`) before a release. Only the readings just before and after a stay can strike, as on any move.

A transfer that never set off can be *cancelled* within 3,600 seconds of the trip's start, even if it was redirected. The batch goes back to the fridge where the trip began, and isn't charged for a trip. It's judged by that fridge's readings instead, like doses that stayed.

`tolerance_left_seconds` is the worst case: the allowance, less the exposure, the gaps, and any provisional time, trip or silence so far.

NOTES.md has the rules that must always hold, and the finer points of these.

## Routes

Staff send the token from `POST /login`, and fridges send their key, as `Authorization: Bearer …`. Bodies are JSON, and `?` marks an optional field. Send an `Idempotency-Key` header to make a write safe to retry, and a repeat gets the first reply. But an invitation's code and a fridge's key are shown only once, so a repeat of those gets 409 `already_done`. If that first reply was lost, ask again with a new `Idempotency-Key`. A check-in needs none, and always gets a fresh reply.

Errors are `{"error": code, "message"}`. Lists are `{"items", "next"}`, and take `limit` (up to 1,000) and `from`, which is the last page's `next`.

**A fridge** has one route: `POST /check-in` with `{readings: [{at, celsius}]}`, where `celsius` has up to two decimals.
- The reply has `now`, `last_reading_at`, its `settings` and its `stock`. It has to show a batch as held once that batch's `usable_until` has passed.
- After an outage, it has to send its oldest readings first, up to 1,000 at a time. Repeats are ignored. Any other old reading gets 409 `out_of_order`, and so does a second, different one in the same second. One over a minute ahead gets 400 `future_reading`. Then none are saved, so it has to leave that reading out. An empty list always gets a reply, even if the disk is full.

| Who | Route | Body or query |
|-|-|-|
| Nurse or pharmacist | `POST /deliveries` | `product, lot_code, fridge, doses, exposure_seconds?, even_if_unsuitable?, even_if_code_is_taken?` |
| | `POST /transfers` | `batch, from, to, doses, even_if_unsuitable?`. For a batch in transit, this redirects it, and `from` is where it was going |
| | `POST /batches/:id/arrival` | `fridge, in_cool_box?` |
| | `POST /batches/:id/cancellation` | `note`. It gets 409 `not_in_transit`, then `too_late`, then `no_room` or `too_many_batches` if the fridge has filled up since |
| | `POST /batches/:id/removals` | `doses, note?, reason`: `administered` (refused if held), `administered_in_error`, `discarded`, `returned` or `miscounted` |
| | `POST /batches/:id/exposure` | `seconds, celsius?, note`, for exposure that no fridge saw |
| Pharmacist | `POST /products`, `PUT /products/:id` | `name, limits: {min_celsius, max_celsius}, allowed_outside_seconds`, and `absolute_limits?`, which have to include `limits`. A revision that leaves them out keeps them |
| | `PUT /fridges/:id/settings` | `limits, reading_interval_seconds, max_gap_seconds`, which start as 2 to 8 °C, 300 and 900, and `even_if_unsuitable?` |
| | `POST /batches/:id/release` | `gap` as the batch shows it, `note`, and `outside_seconds?`, which is the whole gap if it's left out |
| | `POST /batches/:id/recheck` | `outside_seconds`, which is added to its exposure, and `note`. It gets 409 `not_narrowed` without that hold |
| | `POST /batches/:id/clearance` | `extremes` as the batch shows them, and `note`. It gets 409 `no_extremes` without that hold, then `extremes_changed`, then `still_extreme` if it's in a fridge whose latest reading is beyond the absolute limits |
| | `POST /batches/:id/rejection` | `note` |
| Admin | `POST /clinics`, `PUT /clinics/:id` | `name, latitude, longitude` |
| | `POST /fridges`, `PUT /fridges/:id` | `name, capacity` in doses, and for a new one `clinic` |
| | `POST /fridges/:id/key` | `password`, unless they logged in within ten minutes. This ends the old key |
| | `POST /staff`, `PUT /staff/:id/role`, `DELETE /staff/:id` | `role` (`nurse`, `pharmacist` or `admin`), and for a new person `name` |
| All staff | `GET /transfer-plan` | `fridge?`. It has `proposals`, most urgent first, and what's `unplaced` |
| | `GET /extremes` | It lists the batches that are held for `extreme_temperature` and aren't rejected |
| | `GET /products`, `/products/:id`, `/clinics`, `/staff` | |
| | `GET /fridges`, `/fridges/:id`, `/fridges/:id/batches`, `/fridges/:id/readings` | `since?, until?` for readings |
| | `GET /lots`, `/lots/:id/batches`, `/lots/:id/ledger` | `code?` for lots |
| | `GET /batches/:id`, `/batches/:id/ledger` | Only the ledger outlasts a batch's last dose |
| | `POST /password`, `POST /logout` | `password, new_password` for the first |
| Anyone | `POST /join`, `POST /login`, `GET /healthz` | `code, password` to join, and `name, password` to log in |

A fridge *suits* a product if its latest reading is current and within its settings, and those are within the product's limits. A plan picks the nearest that does. A delivery or a transfer to any other needs `even_if_unsuitable`, or gets 409 `unsuitable_fridge`. So does changing a fridge's `limits` to ones that aren't within those of every product in it, on its way to it, or on a trip from it that isn't yet too late to cancel. A fridge takes up to 1,000 batches.

Lot codes ignore case. If another product has a lot with a delivery's code, even one with no doses left, and this product has none, the delivery gets 409 `lot_of_other_product`, after any other refusal. Two makers can use one code, so `even_if_code_is_taken` overrides that, and nothing else.

## Known limits

- After a release of several holes, only the part of the charge that can't have been for another hole is set against a late log. So some time can be charged twice.
- A fridge that obeys a longer `reading_interval_seconds` before it sends a new reading can get a gap, since its last reading still falls due by the old `max_gap_seconds`.
- A recheck doesn't name its narrowing, and a clearance that's sent again can clear a later strike with the same figures. So a pharmacist can lift a hold for something that they haven't seen.
- Narrowing a product past its fridge's settings warns nobody.
- A temperature that a nurse reports isn't in the ledger unless it begins a hold.
- A full disk refuses a rejection too, so the fridge shows that batch as usable until its reading is overdue. A journal that's cut short after a crash opens without its last changes, and only the server's log says so.
- It has been tried with 3,000 fridges and 150,000 batches. A revision that would hold that many gets 413 and changes nothing. One that holds 80,000 works, but other writes wait for a few seconds.
- A check-in gets 422 if it takes over a second. That happens to the largest once about 25,000 batches have left a silent fridge, and to a single reading at about 60,000.

## What's proved, and what's only tested

`stet prove` checks the proofs, which hold for every input, and `stet prove --list-claims` lists them all. They trust Stet's store and the server's clock.

It's proved that no route can save a change that breaks these rules:
- A lot's stock is what was delivered less what was removed, and no fridge is given more doses than it has room for.
- A batch never loses confirmed exposure or a rejection, even when it's moved or split.
- Only a pharmacist can lift a hold for narrowed limits or extreme temperature, or take away a gap that no late reading could fill. Time in a silent fridge stays with the doses until that fridge reports.
- Narrowing a product's limits holds every batch that has met a reading beyond the new limit. No batch gets the hold for extreme temperature without a reading beyond its absolute limits.
- All of a trip becomes exposure or a gap, unless it's cancelled within the hour, which puts the doses back where it began.

These are proved of the code that makes each decision:
- Fridges and staff are told that doses are usable exactly when none of the holds above applies. With no news, the doses stay usable up to their `usable_until`.
- A single reading adds exactly the exposure or the gap that it shows, even to doses that have left, less what a release has covered. A check-in strikes a batch exactly when the rule above says so.
- A transfer moves exactly the doses that were asked for, with all that counts against them. An arrival adds exactly the trip, as exposure or as a gap, and a cancellation adds nothing for it. A release or a recheck adds exactly the exposure that it's given.
- Deliveries, transfers, arrivals, removals, clearances and a fridge's new settings are accepted exactly when the rules above allow them. So held doses can't be recorded as `administered`.
- A plan either moves or lists every dose in a failed fridge, and sends stock only to fridges that suit it and have room. It never leaves doses that could be saved in order to give their room to others with more tolerance left.

These are only tested:
- How a route hands a request to that code and writes its reply, including the list of `holds` and the order of refusals.
- Who may call each route, and what happens in races, retries, crashes and disk faults.
- Which check-ins are accepted, taking a batch through each reading of one in turn, the figures in `extremes`, and what the ledger says.
- That a transfer can be cancelled for the whole hour, and that the doses then end up like those that stayed.
- Which releases and rechecks are accepted, and that a removal takes out the number that was given.
- A plan's order, and its choice of the nearest fridge.

The server also checks on every change, with no proof, that two new batches don't share doses, that only a pharmacist changes a product and nobody removes one, that staff don't change a fridge's latest reading, and that readings and the ledger are never rewritten. Readings and the ledger are kept in Stet's tables on disk, which are experimental.

`stet test --scripts` runs the tests. They compare the routes with a separate minute-by-minute model over generated histories, and send the largest requests to the built server. slow/large-region.sh, which takes longer, tries the full 3,000 fridges.
