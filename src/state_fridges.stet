// Clinics and fridges as they're stored, and whether a fridge is a safe place.
part of state

pub data Clinic { name: Name, latitude: Latitude, longitude: Longitude }

// What a fridge is told when it checks in. `limits` is the range that it should keep, and two
// readings more than `max_gap_seconds` apart have a gap between them.
pub data Settings { limits: Limits, reading_interval_seconds: Seconds, max_gap_seconds: Seconds }
  where 0 < reading_interval_seconds < max_gap_seconds,
    "reading_interval_seconds must be above 0 and below max_gap_seconds"

pub Settings is Json

pub const usual_settings = Settings {
  limits: Limits { min_celsius: 2, max_celsius: 8 },
  reading_interval_seconds: 300,
  max_gap_seconds: 900,
}

// `stocked` counts the doses that are in the fridge or on their way to it.
pub data Fridge {
  name: Name,
  clinic: Text,
  capacity: Capacity,
  stocked: Capacity = 0,
  settings: Settings = usual_settings,
  last: Reading? = none,
}

pub fn Fridge.room(self) -> Int { @capacity - @stocked }

pub type Health = healthy | warm | cold | silent
pub Health is Json

// Whether it has a current reading, which is within these limits.
pub spec fn Fridge.reads_within(self, limits: Limits, now: Moment) -> Bool {
  @last is some(last) and last.speaks_for(now) and exposure.is_within(last, limits)
}

pub spec fn Fridge.is_healthy(self, now: Moment) -> Bool { @reads_within(@settings.limits, now) }

pub spec fn Fridge.is_safe_for(self, limits: Limits, now: Moment) -> Bool {
  @is_healthy(now)
    and limits.min_celsius <= @settings.limits.min_celsius
    and @settings.limits.max_celsius <= limits.max_celsius
}

pub fn Fridge.health(self, now: Moment) -> Health {
  claim (result is :healthy) == @is_healthy(now)

  last = @last else return :silent
  if not last.is_current(now) { return :silent }
  if last.celsius > @settings.limits.max_celsius { return :warm }
  if last.celsius < @settings.limits.min_celsius { :cold } else { :healthy }
}

// Whether this is a safe place for a product with these limits.
pub fn Fridge.suits(self, limits: Limits, now: Moment) -> Bool {
  claim result == @is_safe_for(limits, now)
  claim if result {
    @last is some(last)
      and now <= last.next_due
      and limits.min_celsius <= last.celsius <= limits.max_celsius
  }

  @health(now) is :healthy and limits.include(@settings.limits)
}

// Whether a product with these limits should be taken out.
pub fn Fridge.is_failing(self, limits: Limits, now: Moment) -> Bool {
  // So a plan never sends stock to the fridge that it's in.
  claim if result { not @suits(limits, now) }

  @health(now) is not :healthy or (@last is some(last) and not limits.allow(last.celsius))
}
