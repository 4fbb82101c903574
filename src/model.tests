// A slow, plain account of the region, written from README.md and NOTES.md. It keeps every reading
// and every place that each batch has been, and goes through them a minute at a time. It shares no
// code with the service, and must stay that way. src/region.tests compares the two.
//
// All times and lengths here are in minutes.
import json { Json }

pub data Range { low: Int, high: Int }

fn Range.has(self, celsius: Int) -> Bool { @low <= celsius <= @high }

// `codes` has the code of each delivery that it has ever had, in lower case.
pub data Product {
  id: Text,
  range: Range,
  allowance: Int,
  absolute: Range? = none,
  codes: List<Text> = [],
}

// `due`, and `ranges`, which has each product's, are as they were when the service got the reading.
// So is whether it `is_extreme` for each. It's `barred_for` those that were narrowed past it later.
pub data Sample {
  at: Int,
  celsius: Int,
  due: Int,
  ranges: List<Range>,
  is_extreme: List<Bool>,
  barred_for: List<Size> = [],
}

// The fridges are all on one meridian.
pub data Fridge {
  id: Text,
  latitude: Int,
  capacity: Int,
  range: Range,
  max_gap: Int,
  log: List<Sample> = [],
}

// `heard` is how many readings the fridge had sent when the doses came. `unknown` is a trip in a
// cool box, or one on which they may never have left the shelf.
pub type Place = fridge(number: Size, heard: Size) | road | unknown

// The minutes of a leg that a pharmacist decided on at one go. `credit` is what they must have
// charged for those of them that a late log could still speak for. `is_early` is whether
// there were any such.
pub data Release { minutes: List<Int>, credit: Int, is_early: Bool }

// `heard_by_then` is how many readings the fridge had sent when the doses left.
pub data Leg {
  place: Place,
  from: Int,
  until: Int? = none,
  heard_by_then: Size = 0,
  releases: List<Release> = [],
}

fn Leg.release_of(self, minute: Int) -> Size? {
  @releases.find_where(release => release.minutes.has(minute))
}

// `charged` and `reported` are the exposure and the temperatures that people have entered.
// `strikes` has the temperature of each strike since the batch was last cleared, and `narrowings`
// counts its own `limits_narrowed` entries in the ledger.
pub data Batch {
  id: Text,
  product: Size,
  doses: Int,
  fridge: Size,
  legs: List<Leg>,
  charged: Int,
  is_rejected: Bool = false,
  needs_recheck: Bool = false,
  narrowings: Int = 0,
  reported: List<Int> = [],
  strikes: List<Int> = [],
  was_cleared_since_sent: Bool = false,
}

pub fn Batch.is_in_transit(self) -> Bool { @legs[@legs.size - 1].place is :road }

fn Batch.hold_for_narrowing(edit self) {
  @needs_recheck = true
  @narrowings += 1
}

pub data Model {
  now: Int = 0,
  products: List<Product> = [],
  fridges: List<Fridge> = [],
  batches: List<Batch> = [],  // oldest first
}

// ## Judging

// `missing` is in a silent fridge that the doses have left, and `pending` is in one that they're
// still in, or on a trip that hasn't ended.
type Verdict = inside | outside | provisional | hole | missing | pending

// A fridge whose clock is fast may have reported on a minute that has yet to pass.
fn Model.end_of(self, leg: Leg) -> Int {
  if leg.until is some(until) { return until }
  :fridge(number, heard) = leg.place else return @now
  max(@now, @fridges[number].log[heard..].last()?.at else @now)
}

fn Model.judge(self, product: Size, leg: Leg, minute: Int) -> Verdict {
  :fridge(number, heard) = leg.place else {
    if leg.until is none { return :pending }
    return if leg.place is :unknown { :hole } else { :outside }
  }

  log = @fridges[number].log
  taken = max(heard, log.count(sample => sample.at <= minute))
  (next, end) = (log.get(taken), @end_of(leg))
  range = if next is some(following) { following.ranges[product] } else { @products[product].range }
  if log.get(taken - 1) is some(previous) {
    if not range.has(previous.celsius) and minute < previous.due {
      return if next is none { :provisional } else { :outside }
    }

    if min(next?.at else end, end) <= previous.due {
      return if next is some(following) and not range.has(following.celsius) {
        :outside
      } else {
        :inside
      }
    }
  }

  if next is not none { :hole } else if leg.until is not none { :missing } else { :pending }
}

pub data Totals { exposure: Int, provisional: Int = 0, gap: Int = 0, pending: Int = 0 }

pub fn Model.totals(self, batch: Batch) -> Totals {
  var totals = Totals { exposure: batch.charged }
  for leg in batch.legs {
    var credits = leg.releases.map(release => release.credit)
    for minute in leg.from..@end_of(leg) {
      release = leg.release_of(minute)
      match @judge(batch.product, leg, minute) {
        :inside => {}
        :outside | :provisional if release is some(n) and credits[n] > 0 => credits[n] -= 1
        :outside => totals.exposure += 1
        :provisional => totals.provisional += 1
        :hole | :missing => if release is none { totals.gap += 1 }
        :pending => totals.pending += 1
      }
    }
  }

  totals
}

pub fn Model.tolerance(self, batch: Batch) -> Int {
  Totals { exposure, provisional, gap, pending } = @totals(batch)
  @products[batch.product].allowance - exposure - provisional - gap - pending
}

// The temperature, unless the fridge is silent.
fn Model.celsius(self, fridge: Size) -> Int? {
  last = try @fridges[fridge].log.last()
  if @now <= last.due { last.celsius } else { none }
}

pub fn Model.holds(self, batch: Batch) -> List<Text> {
  totals = @totals(batch)
  var holds = List<Text>()
  if batch.is_rejected { holds.push("rejected") }
  if totals.exposure + totals.provisional > @products[batch.product].allowance {
    holds.push("over_exposed")
  }

  if totals.gap > 0 { holds.push("gap") }
  if batch.is_in_transit() {
    holds.push("in_transit")
  } else if @celsius(batch.fridge) is none {
    holds.push("fridge_silent")
  }

  if batch.needs_recheck { holds.push("limits_narrowed") }
  if not batch.strikes.is_empty() { holds.push("extreme_temperature") }
  holds
}

// Lets the clock run, with no news, until the batch is held.
pub fn Model.usable_until(self, batch: Batch) -> Int? {
  var later = copy self
  while later.holds(batch).is_empty() { later.now += 1 }
  if later.now == @now { none } else { later.now - 1 }
}

pub fn Model.room(self, fridge: Size) -> Int {
  @fridges[fridge].capacity
    - @batches.filter(batch => batch.fridge == fridge).sum(batch => batch.doses)
}

// ## Planning

pub fn Model.suits(self, fridge: Size, product: Size) -> Bool {
  celsius = @celsius(fridge) else return false
  (kept, needed) = (@fridges[fridge].range, @products[product].range)
  kept.has(celsius) and needed.has(kept.low) and needed.has(kept.high)
}

pub fn Model.may_set(self, fridge: Size, range: Range) -> Bool {
  range == @fridges[fridge].range or @batches.all(batch => {
    needed = @products[batch.product].range
    may_be_there = batch.fridge == fridge
      or (batch.is_in_transit() and batch.start_fridge() == fridge and @time_on_road(batch) <= 60)
    not may_be_there or (needed.has(range.low) and needed.has(range.high))
  })
}

fn Model.is_at_risk(self, batch: Batch) -> Bool {
  celsius = @celsius(batch.fridge) else return true
  not (@fridges[batch.fridge].range.has(celsius) and @products[batch.product].range.has(celsius))
}

pub data Transfer { batch: Text, from: Text, to: Text, doses: Int }
pub data Proposal { transfer: Transfer, tolerance_left_seconds: Int }
pub data Unplaced { batch: Text, fridge: Text, doses: Int, reason: Text }
pub data Plan { proposals: List<Proposal> = [], unplaced: List<Unplaced> = [] }
pub Plan is Json

pub fn Model.plan(self) -> Plan {
  var plan = Plan {}, savable = List<Batch>()
  for batch in @batches.filter(batch => @is_at_risk(batch)) {
    holds = @holds(batch)
    if holds.first_where(hold => hold is "rejected" | "over_exposed" | "extreme_temperature")
        is some(reason) {
      fridge = @fridges[batch.fridge].id
      plan.unplaced.push(Unplaced { batch: batch.id, fridge, doses: batch.doses, reason })
    } else {
      savable.push(batch)
    }
  }

  numbers = List.filled_by(@fridges.size, number => number)
  var rooms = numbers.map(number => @room(number))
  for batch in savable.sorted_by(batch => @tolerance(batch)) {
    from = @fridges[batch.fridge]
    var left = batch.doses
    for to in numbers.sorted_by(to => (@fridges[to].latitude - from.latitude).abs()) {
      doses = min(left, rooms[to])
      if doses == 0 or not @suits(to, batch.product) { continue }
      transfer = Transfer { batch: batch.id, from: from.id, to: @fridges[to].id, doses }
      plan.proposals.push(Proposal { transfer, tolerance_left_seconds: 60 * @tolerance(batch) })
      rooms[to] -= doses
      left -= doses
    }

    if left > 0 {
      plan.unplaced.push(Unplaced {
        batch: batch.id,
        fridge: from.id,
        doses: left,
        reason: "no_room",
      })
    }
  }

  plan
}

// ## What happens

fn Model.is_extreme(self, product: Size, celsius: Int) -> Bool {
  @products[product].absolute is some(outer) and not outer.has(celsius)
}

// Strikes a batch with what it has met on one of its legs, other than `known`.
fn Model.strike(edit self, number: Size, leg_number: Size, known: [Sample]) {
  batch = @batches[number]
  (leg, left) = (batch.legs[leg_number], batch.legs.get(leg_number + 1)?.from)
  for sample in @met_on(leg) {
    away = max(leg.from - sample.at, sample.at - (left else sample.at))
    if known.has(sample) or away > sample.due - sample.at { continue }
    if @is_extreme(batch.product, sample.celsius) { @batches[number].strikes.push(sample.celsius) }
  }
}

// Takes in a check-in, with each reading's minute and temperature.
pub fn Model.hear(edit self, fridge: Size, readings: [(Int, Int)]) {
  known = @batches.map(batch => batch.legs.map(leg => @met_on(leg)))
  ranges = @products.map(product => product.range)
  for (at, celsius) in readings {
    due = at + @fridges[fridge].max_gap
    is_extreme = List.filled_by(@products.size, product => @is_extreme(product, celsius))
    @fridges[fridge].log.push(Sample { at, celsius, due, ranges, is_extreme })
  }

  for number, legs in known {
    for leg_number, met in legs { @strike(number, leg_number, met) }
  }
}

fn Model.new_stay(self, fridge: Size) -> Leg {
  Leg { place: :fridge(number: fridge, heard: @fridges[fridge].log.size), from: @now }
}

pub fn Model.is_code_taken(self, product: Size, code: Str) -> Bool {
  @products.any(other => other.codes.has(code.lower_ascii()))
    and not @products[product].codes.has(code.lower_ascii())
}

pub fn Model.deliver(
  edit self,
  id: Str,
  product: Size,
  code: Str,
  fridge: Size,
  doses: Int,
  charged: Int,
) {
  @products[product].codes.push(code.lower_ascii())
  @batches.push(Batch { id, product, doses, fridge, legs: [@new_stay(fridge)], charged })
  @strike(@batches.size - 1, 0, [])
}

// `new_id` is for the doses that go, if some stay behind.
pub fn Model.send(edit self, number: Size, to: Size, doses: Int, new_id: Str) {
  var moved = Batch { ..@batches[number], fridge: to, doses }
  if not moved.is_in_transit() {
    edit stay = moved.legs[moved.legs.size - 1]
    stay.until = @end_of(stay)
    stay.heard_by_then = @fridges[@batches[number].fridge].log.size
    moved.legs.push(Leg { place: :road, from: @now })
    moved.was_cleared_since_sent = false
  }

  if doses == @batches[number].doses {
    @batches[number] = moved
  } else {
    @batches[number].doses -= doses
    @batches.push(Batch { ..moved, id: new_id, narrowings: 0 })
  }
}

pub fn Model.arrive(edit self, number: Size, in_cool_box: Bool) {
  stay = @new_stay(@batches[number].fridge)
  is_back = @batches[number].fridge == @batches[number].start_fridge()
  edit legs = @batches[number].legs
  edit trip = legs[legs.size - 1]
  trip.until = stay.from
  if in_cool_box or is_back { trip.place = :unknown }
  legs.push(stay)
  @strike(number, @batches[number].legs.size - 1, [])
}

// The fridge that a batch in transit was last in.
pub fn Batch.start_fridge(self) -> Size {
  :fridge(number, _) = @legs[@legs.size - 2].place else panic("a trip follows a stay")
  number
}

pub fn Model.time_on_road(self, batch: Batch) -> Int { @now - batch.legs[batch.legs.size - 1].from }

// Rubs out the trip, so that the stay before it never ended.
pub fn Model.cancel(edit self, number: Size) {
  var batch = @batches[number]
  batch.fridge = batch.start_fridge()
  trip = batch.legs.pop() else panic("it's in transit")
  left = batch.legs.pop() else panic("a trip follows a stay")
  until = left.until else panic("that stay has ended")
  var stay = Leg { ..left, until: none }

  // But it has to end, if a release or some confirmed exposure rests on that.
  var has_ended = left.releases.any(release => release.is_early)
  for minute in left.from..until {
    if @judge(batch.product, left, minute) is :outside
        and @judge(batch.product, stay, minute) is :hole {
      has_ended = true
    }
  }

  if has_ended {
    batch.legs.append([left, Leg { ..trip, until: trip.from }])
    stay = Leg { place: :fridge(number: batch.fridge, heard: left.heard_by_then), from: until }
  }

  batch.legs.push(stay)
  known = @met_on(left)
  if @met_on(stay).any(sample => not known.has(sample) and sample.barred_for.has(batch.product)) {
    batch.hold_for_narrowing()
  }

  for sample in @met_on(stay) {
    is_new = not known.has(sample)
    was_too_late = sample.at - trip.from > sample.due - sample.at
    if sample.is_extreme[batch.product] and (is_new or was_too_late) {
      batch.strikes.push(sample.celsius)
    }
  }

  if batch.was_cleared_since_sent
      and batch.strikes.is_empty()
      and @fridges[batch.fridge].log.last() is some(last)
      and @is_extreme(batch.product, last.celsius) {
    batch.strikes.push(last.celsius)
  }

  @batches[number] = batch
}

pub fn Model.is_still_extreme(self, batch: Batch) -> Bool {
  last = @fridges[batch.fridge].log.last() else return false
  not batch.is_in_transit() and @is_extreme(batch.product, last.celsius)
}

pub fn Model.clear(edit self, number: Size) {
  @batches[number].strikes.clear()
  @batches[number].was_cleared_since_sent = true
}

pub fn Model.report(edit self, number: Size, celsius: Int) {
  @batches[number].reported.push(celsius)
  if @is_extreme(@batches[number].product, celsius) { @batches[number].strikes.push(celsius) }
}

pub fn Model.remove(edit self, number: Size, doses: Int) {
  @batches[number].doses -= doses
  @batches.retain(batch => batch.doses > 0)
}

pub fn Model.release(edit self, number: Size, outside: Int) {
  var batch = @batches[number]
  let_off = @totals(batch).gap - outside
  for edit leg in batch.legs {
    var minutes = List<Int>(), missing = 0
    for minute in leg.from..@end_of(leg) {
      verdict = @judge(batch.product, leg, minute)
      if leg.release_of(minute) is not none or verdict is not (:hole | :missing) { continue }
      minutes.push(minute)
      if verdict is :missing { missing += 1 }
    }

    leg.releases.push(Release { minutes, credit: max(missing - let_off, 0), is_early: missing > 0 })
  }

  batch.charged += outside
  @batches[number] = batch
}

// The readings of a stay, with the one just before it and the one just after.
fn Model.met_on(self, leg: Leg) -> List<Sample> {
  :fridge(number, heard) = leg.place else return []
  log = @fridges[number].log
  before = max(heard, log.count(sample => sample.at <= leg.from))
  var met = List<Sample>()
  for n, sample in log {
    if n + 1 >= before { met.push(sample) }
    if leg.until is some(until) and n >= leg.heard_by_then and sample.at >= until { break }
  }

  met
}

fn Range.newly_bars(self, was: Range?, celsius: Int) -> Bool {
  (celsius < @low and not (was is some(earlier) and earlier.low >= @low))
    or (celsius > @high and not (was is some(earlier) and earlier.high <= @high))
}

fn Product.newly_bars(self, range: Range, absolute: Range?, celsius: Int) -> Bool {
  range.newly_bars(@range, celsius)
    or (absolute is some(outer) and outer.newly_bars(@absolute, celsius))
}

pub fn Model.may_revise(self, product: Size, range: Range, absolute: Range?) -> Bool {
  outer = (absolute else @products[product].absolute) else return true
  outer.has(range.low) and outer.has(range.high)
}

pub fn Model.revise(edit self, product: Size, range: Range, allowance: Int, absolute: Range?) {
  was = @products[product]
  for edit fridge in @fridges {
    for edit sample in fridge.log {
      if was.newly_bars(range, absolute, sample.celsius) { sample.barred_for.push(product) }
    }
  }

  for number in 0..@batches.size {
    if @batches[number].product != product { continue }
    samples = @batches[number].legs.flat_map(leg => @met_on(leg))
    met = samples.map(sample => sample.celsius) + @batches[number].reported
    if met.any(celsius => was.newly_bars(range, absolute, celsius)) {
      @batches[number].hold_for_narrowing()
    }
  }

  @products[product] = Product { ..was, range, allowance, absolute: absolute else was.absolute }
}
