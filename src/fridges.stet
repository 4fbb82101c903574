// Fridges as staff see them: their settings, keys, health and readings.
import error
import format
import json { Json }
import server/account
import server/api_keys
import server/http { Created, Reply, Request, Response }
import server/members
import server/verbs { Verbs }
import ./access { Admin, Employee, Pharmacist }
import ./paging { Listing, PageSize, Paging, listing }
import ./state { Batch, Fridge, Health, Settings, State, database }
import ./units { Capacity, Celsius, Limits, Name, to_second }

pub fn add_routes(edit router: http.Router<Text>) {
  router.read("GET /fridges", list)
  router.read("GET /fridges/:id", show)
  router.write("POST /fridges", create)
  router.write("PUT /fridges/:id", revise)
  router.write("PUT /fridges/:id/settings", set_settings)
  router.read("GET /fridges/:id/readings", list_readings)
  router.with(members.slow, group => group.write("POST /fridges/:id/key", issue_key))
}

data ReadingView is Json { at: Moment, celsius: Celsius }

data FridgeView {
  id: Text,
  name: Text,
  clinic: Text,
  capacity: Int,
  room: Int,
  settings: Settings,
  health: Health,
  last_reading: ReadingView?,
}

FridgeView is Json { writes_null = true }

fn view(id: Str, fridge: Fridge, now: Moment) -> FridgeView {
  FridgeView {
    id,
    name: fridge.name,
    clinic: fridge.clinic,
    capacity: fridge.capacity,
    room: fridge.room(),
    settings: fridge.settings,
    health: fridge.health(to_second(now)),
    last_reading: fridge.last.map(last => ReadingView { at: last.at, celsius: last.celsius }),
  }
}

fn list(_: Employee, request: Request, wanted: Paging) -> Listing<FridgeView> {
  now = Clock.now()
  database.read(request, state => {
    listing(state.fridges.all().page(wanted.from, wanted.limit, (id, row) => view(id, row, now)))
  })
}

fn show(_: Employee, request: Request, id: Str) -> FridgeView {
  now = Clock.now()
  database.read(request, state => view(id, error.found(state.fridges.get(id)), now))
}

data NewFridge is Json { name: Name, clinic: Text, capacity: Capacity }

fn create(admin: Admin, request: Request, new: NewFridge) -> Response {
  database.write(request, admin, (state, tx) => {
    _ = error.check_field("clinic", state.clinics.get(new.clinic), "isn't a known clinic")
    id = tx.new_id()
    fridge = Fridge { name: new.name, clinic: new.clinic, capacity: new.capacity }
    state.fridges.insert(id, fridge)
    Created(view(id, fridge, tx.now)).respond()
  })
}

data Revision is Json { name: Name, capacity: Capacity }

fn revise(admin: Admin, request: Request, id: Str, revision: Revision) -> Response {
  database.write(request, admin, (state, tx) => {
    fridge = error.found(state.fridges.get(id))
    if revision.capacity < fridge.stocked {
      fail error.conflict("The fridge has more doses than that.", code: "no_room")
    }

    revised = Fridge { ..fridge, name: revision.name, capacity: revision.capacity }
    state.fridges.put(id, revised)
    http.json_of(200, view(id, revised, tx.now))
  })
}

spec fn are_safe_for(limits: Limits, state: State, batch: Batch) -> Bool {
  state.product_row(batch) is some(product)
    and product.limits.min_celsius <= limits.min_celsius
    and limits.max_celsius <= product.limits.max_celsius
}

// Whether these are within the limits of every product that's in the fridge or on its way to it,
// or that a cancellation could put back there.
spec fn are_safe_for_stock(limits: Limits, state: State, fridge: Str, now: Moment) -> Bool {
  every id: Text {
    if state.batches.row(id) is some(batch)
        and (batch.fridge() == fridge or batch.history.start_fridge_within_hour(now) == fridge) {
      are_safe_for(limits, state, batch)
    }
  }
}

fn suit_stock(limits: Limits, state: State, fridge: Str, now: Moment) -> Bool {
  claim result == are_safe_for_stock(limits, state, fridge, now)

  for row in state.batches.all_with_key(it => it.fridge, fridge) {
    invariant every id: Text {
      if state.batches.row(id) is some(batch) and batch.fridge() == fridge {
        _rest.rows_left().has(id) or are_safe_for(limits, state, batch)
      }
    }

    if not state.product_of(row.value()).limits.include(limits) { return false }
  }

  for row in state.batches.all_with_key(it => it.awaited_fridge, fridge) {
    invariant every id: Text {
      if state.batches.row(id) is some(batch)
          and batch.history.start_fridge_within_hour(now) == fridge {
        _rest.rows_left().has(id) or are_safe_for(limits, state, batch)
      }
    }

    sent = row.value()
    if sent.history.start_fridge_if_cancellable(now) == fridge
        and not state.product_of(sent).limits.include(limits) {
      return false
    }
  }

  true
}

// Returns the fridge as it now is.
fn apply_settings(
  edit state: State,
  id: Str,
  settings: Settings,
  even_if_unsuitable: Bool,
  now: Moment,
) -> Fridge {
  claim succeeds
    == ((old state).fridges.row(id) is some(earlier)
      and (even_if_unsuitable
        or settings.limits == earlier.settings.limits
        or are_safe_for_stock(settings.limits, old state, id, now)))
  claim if succeeds { state.fridges.row(id)?.settings == settings }

  fridge = error.found(state.fridges.get(id))
  needs_check = settings.limits != fridge.settings.limits and not even_if_unsuitable
  if needs_check and not suit_stock(settings.limits, state, id, now) {
    fail error.conflict(
      "Those limits don't suit all the stock that's in that fridge, is on its way, or may not have left.",
      code: "unsuitable_fridge",
    )
  }

  revised = Fridge { ..fridge, settings }
  state.fridges.put(id, revised)
  revised
}

data SettingsForm is Json { settings: format.Flat<Settings>, even_if_unsuitable: Bool = false }

fn set_settings(pharmacist: Pharmacist, request: Request, id: Str, form: SettingsForm) -> Response {
  database.write(request, pharmacist.caller, (state, tx) => {
    now = to_second(tx.now)
    revised = apply_settings(edit state, id, form.settings.value, form.even_if_unsuitable, now)
    http.json_of(200, view(id, revised, now))
  })
}

// Gives the fridge the key that it checks in with, and ends any that it had. Ten minutes after
// logging in, the admin has to send their password to do this.
fn issue_key(admin: Admin, request: Request, id: Str) -> Response {
  api_keys.create(
    request,
    http.caller_of_staff(admin),
    account.password_if_sent(request),
    "fridge",
    database,
    password_grace: 10m,
    rights: :team(id),
    respond: (state, tx, key) => {
      if not state.fridges.has(id) { fail error.not_found() }
      for other in api_keys.list(tx.members, :team(id)) {
        if other.id != key.id { api_keys.revoke(edit tx, :team(id), other.id) }
      }

      http.json(201, json.object().put("fridge", id).finish())
    },
  )
}

data Period is http.Query { since: Moment?, until: Moment?, from: Text = "", limit: PageSize = 100 }

fn list_readings(_: Employee, request: Request, id: Str, wanted: Period) -> Listing<ReadingView> {
  database.read(request, state => {
    if not state.fridges.has(id) { fail error.not_found() }
    var rows = state.readings.all().under(id)
    if wanted.since is some(since) { rows = rows.from((id, since)) }
    if wanted.until is some(until) { rows = rows.through((id, until)) }
    listing(rows.page(wanted.from, wanted.limit, ((_, at), celsius) => ReadingView { at, celsius }))
  })
}
