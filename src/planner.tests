const chilled = Limits { min_celsius: 2, max_celsius: 8 }
const frozen = Limits { min_celsius: -25, max_celsius: -15 }

fn need_of(batch: Str, doses: Size, tolerance: Duration) -> Need {
  Need { batch, doses, tolerance, limits: chilled, position: Position(41.0, -3.0) }
}

fn space_of(
  fridge: Str,
  room: Size,
  latitude: Latitude = 41.0,
  longitude: Longitude = -3.0,
) -> Space {
  Space { fridge, room, slots: 9, limits: chilled, position: Position(latitude, longitude) }
}

fn planned(take needs: List<Need>, spaces: [Space]) -> Text {
  moves = allocate(edit needs, spaces)
  moves
    .map(move => "{move.doses} {needs[move.need].batch} to {spaces[move.space].fridge}")
    .join(", ")
}

test "the least tolerance gets the nearest room, and a batch is split to fit" {
  needs: List<Need> = [
    need_of("hardy", 8, 9h),
    need_of("frail", 6, 5m),
    need_of("doubtful", 1, -1h),
  ]
  expect planned(needs, [space_of("far", 5, 43.0), space_of("full", 0), space_of("near", 4, 41.5)])
    == "1 doubtful to near, 3 frail to near, 3 frail to far, 2 hardy to far"
}

test "ties go to whichever is listed first" {
  expect planned([need_of("x", 2, 1h), need_of("y", 2, 1h)], [space_of("a", 2), space_of("b", 1)])
    == "2 x to a, 1 y to b"
}

test "a degree to the east is nearer than a degree to the north" {
  spaces = [space_of("north", 1, 41.9, -3.0), space_of("east", 1, 41.0, -2.0)]
  expect planned([need_of("x", 1, 1h)], spaces) == "1 x to east"
}

test "chilled stock isn't sent to a freezer, or to a fridge that has too many batches" {
  spaces = [
    Space { ..space_of("freezer", 9), limits: frozen },
    Space { ..space_of("a", 9), slots: 1 },
  ]
  expect planned([need_of("x", 2, 1h), need_of("y", 2, 2h)], spaces) == "2 x to a"
}

expect planned([], [space_of("a", 1)]) == ""
expect planned([need_of("x", 1, 1h)], []) == ""
