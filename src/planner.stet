// Shares out the room in healthy fridges among the batches that need it.
import ./units { Latitude, Limits, Longitude }

// A point on a globe of radius 1.
pub data Position { x: F64, y: F64, z: F64 }

pub fn Position.new(latitude: Latitude, longitude: Longitude) -> Position {
  (north, east) = (latitude.to_radians(), longitude.to_radians())
  Position { x: north.cos() * east.cos(), y: north.cos() * east.sin(), z: north.sin() }
}

// This grows with the distance over the ground, so it's enough to find the nearest.
fn Position.squared_distance(self, other: Position) -> F64 {
  (x, y, z) = (@x - other.x, @y - other.y, @z - other.z)
  x * x + y * y + z * z
}

// A batch that should leave its fridge.
pub data Need { batch: Text, doses: Size, tolerance: Duration, limits: Limits, position: Position }

// A healthy fridge, which keeps to `limits`, and can take `room` more doses in `slots` more
// batches.
pub data Space { fridge: Text, room: Size, slots: Size, limits: Limits, position: Position }

// `need` and `space` are positions in their lists.
pub data Move { need: Size, space: Size, doses: Size }

// What a space has left.
data Vacancy { room: Size, slots: Size }

fn Vacancy.is_open(self) -> Bool { @room > 0 and @slots > 0 }

fn nearest_vacancy(need: Need, spaces: [Space], vacancies: [Vacancy]) -> Size? {
  require vacancies.size == spaces.size
  claim match result {
    some(s) => s < spaces.size and vacancies[s].is_open() and need.limits.include(spaces[s].limits)
    none => every s in 0..spaces.size {
      not (vacancies[s].is_open() and need.limits.include(spaces[s].limits))
    }
  }

  var nearest: Size? = none, least = 0.0
  for s, space in spaces {
    if not (vacancies[s].is_open() and need.limits.include(space.limits)) { continue }
    distance = need.position.squared_distance(space.position)
    if nearest is none or distance < least {
      nearest = s
      least = distance
    }
  }

  nearest
}

pub spec fn doses_from(moves: [Move], need: Int) -> Int {
  moves.sum(move => if move.need == need { move.doses } else { 0 })
}

pub spec fn doses_into(moves: [Move], space: Int) -> Int {
  moves.sum(move => if move.space == space { move.doses } else { 0 })
}

pub spec fn batches_into(moves: [Move], space: Int) -> Int {
  moves.count(move => move.space == space)
}

spec fn are_suitable(moves: [Move], needs: [Need], spaces: [Space]) -> Bool {
  every move in moves {
    move.need < needs.size
      and move.space < spaces.size
      and move.doses > 0
      and needs[move.need].limits.min_celsius <= spaces[move.space].limits.min_celsius
      and spaces[move.space].limits.max_celsius <= needs[move.need].limits.max_celsius
  }
}

spec fn vacancies_add_up(spaces: [Space], vacancies: [Vacancy], moves: [Move]) -> Bool {
  vacancies.size == spaces.size and every s in 0..spaces.size {
    doses_into(moves, s) + vacancies[s].room == spaces[s].room
      and batches_into(moves, s) + vacancies[s].slots == spaces[s].slots
  }
}

// If one of the first `done` needs went short, each space that suits it was full by the end of its
// turn.
spec fn had_their_turn(
  done: Int,
  needs: [Need],
  spaces: [Space],
  vacancies: [Vacancy],
  moves: [Move],
) -> Bool {
  done <= needs.size and vacancies.size == spaces.size and every n in 0..done, s in 0..spaces.size {
    if doses_from(moves, n) < needs[n].doses and needs[n].limits.include(spaces[s].limits) {
      not vacancies[s].is_open() and every move in moves { move.space != s or move.need <= n }
    }
  }
}

// Sorts `needs` by their tolerance, keeping the order of ties, and gives each in turn the nearest
// room that suits it.
pub fn allocate(edit needs: List<Need>, spaces: [Space]) -> List<Move> {
  claim is_permutation(needs, old needs)
  claim are_suitable(result, needs, spaces)

  // No fridge is overfilled, and no dose is made up.
  claim every s in 0..spaces.size { doses_into(result, s) <= spaces[s].room }
  claim every s in 0..spaces.size { batches_into(result, s) <= spaces[s].slots }
  claim every n in 0..needs.size { doses_from(result, n) <= needs[n].doses }

  // Doses are left behind only if every fridge that suits them is full.
  claim every n in 0..needs.size, s in 0..spaces.size {
    if doses_from(result, n) < needs[n].doses and needs[n].limits.include(spaces[s].limits) {
      doses_into(result, s) == spaces[s].room or batches_into(result, s) == spaces[s].slots
    }
  }

  // None of that room went to doses that could have waited longer.
  claim every n in 0..needs.size, move in result {
    if doses_from(result, n) < needs[n].doses
        and needs[n].limits.include(spaces[move.space].limits) {
      needs[move.need].tolerance <= needs[n].tolerance
    }
  }

  needs.sort_by(need => need.tolerance)
  var vacancies = spaces.map(space => Vacancy { room: space.room, slots: space.slots })
  var moves = List<Move>()
  for n, need in needs {
    invariant are_suitable(moves, needs, spaces) and every move in moves { move.need < n }
    invariant had_their_turn(n, needs, spaces, vacancies, moves)

    var left = need.doses
    while left > 0 {
      invariant vacancies_add_up(spaces, vacancies, moves)
      invariant had_their_turn(n, needs, spaces, vacancies, moves)
      invariant every k in 0..n { doses_from(moves, k) <= needs[k].doses }
      invariant left >= 0 and doses_from(moves, n) + left == need.doses

      s = nearest_vacancy(need, spaces, vacancies) else break
      doses = min(left, vacancies[s].room)
      vacancies[s] = Vacancy { room: vacancies[s].room - doses, slots: vacancies[s].slots - 1 }
      moves.push(Move { need: n, space: s, doses })
      left -= doses
    }
  }

  moves
}
