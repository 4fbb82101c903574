// The quantities and texts that the service takes in, with their ranges.
import json { Json }

pub type Name = Text
  where not it.is_blank() and it.char_count() <= 200, "must have 1 to 200 characters"

pub type Note = Text
  where not it.is_blank() and it.char_count() <= 2_000, "must have 1 to 2000 characters"

// As printed on the box.
pub type LotCode = Text
  where 1 <= it.size <= 100 and it.bytes.all(byte => '!' <= byte <= '~'),
    "must have 1 to 100 ASCII characters, and no spaces"

pub type Celsius = Decimal(2) where -273.15 <= it <= 1000

pub type Latitude = F64 where -90.0 <= it <= 90.0
pub type Longitude = F64 where -180.0 <= it <= 180.0

pub type Doses = Int where 1 <= it <= 1_000_000_000
pub type Capacity = Int where 0 <= it <= 1_000_000_000

// Up to a century, which keeps every sum of these far inside a Duration.
pub type Seconds = Int where 0 <= it <= 3_155_760_000

// A range of temperatures, which includes both its ends.
pub data Limits { min_celsius: Celsius, max_celsius: Celsius }
  where min_celsius <= max_celsius, "min_celsius can't be above max_celsius"

pub Limits is Json

pub const any_temperature = Limits { min_celsius: -273.15, max_celsius: 1000 }

pub fn Limits.allow(self, celsius: Celsius) -> Bool { @min_celsius <= celsius <= @max_celsius }

pub fn Limits.include(self, other: Limits) -> Bool {
  @min_celsius <= other.min_celsius and other.max_celsius <= @max_celsius
}

// Whether a revision has raised the minimum above this temperature, or lowered the maximum below
// it.
pub spec fn is_newly_beyond(celsius: Celsius, earlier: Limits, revised: Limits) -> Bool {
  (earlier.min_celsius < revised.min_celsius and celsius < revised.min_celsius)
    or (revised.max_celsius < earlier.max_celsius and revised.max_celsius < celsius)
}

// Keeps each limit that's narrower than in `earlier`, and leaves any other wide open.
pub fn Limits.narrowed_from(self, earlier: Limits) -> Limits {
  claim every celsius: Celsius {
    result.allow(celsius) != is_newly_beyond(celsius, earlier, self)
  }

  var narrowed = any_temperature
  if @min_celsius > earlier.min_celsius { narrowed.min_celsius = @min_celsius }
  if @max_celsius < earlier.max_celsius { narrowed.max_celsius = @max_celsius }
  narrowed
}

// The ledger keeps time in whole seconds, so that the lengths it reports are exact.
pub fn to_second(moment: Moment) -> Moment { moment.round_down(1s) }
