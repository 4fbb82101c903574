// The ledger's entries as they're stored.
part of state

// Why doses left the stock. `administered_in_error` is for held doses that were given anyway.
pub type Reason = administered | administered_in_error | discarded | returned | miscounted
pub Reason is Json

// `readings` is a check-in that added exposure, or left or filled a gap.
pub type EventKind =
  | delivered
  | sent
  | arrived
  | readings
  | exposure_reported
  | released
  | rejected
  | removed
  | limits_narrowed
  | rechecked
  | extreme_temperature
  | cleared
  | transfer_cancelled

pub EventKind is Json

// `from_fridge` is the fridge that the doses were sent from, or that the readings came from.
pub data Event {
  kind: EventKind,
  from_fridge: Text? = none,
  split_from: Text? = none,
  gap: Gap? = none,
  reason: Reason? = none,
  note: Text? = none,
  extremes: Extremes? = none,
}

// `by` is the id of a member of staff, and `exposure` is the doses' total after the event.
pub data Entry {
  at: Moment,
  by: Text?,
  batch: Text,
  doses: Doses,
  fridge: Text,
  exposure: Duration,
  event: Event,
}

pub data EntryIndexes { batch: store.Index<Text> }

pub EntryIndexes is store.Indexes<(Text, Text), Entry> {
  fn add_keys(edit self, _key: (Text, Text), entry: Entry) {
    @batch.add(entry.batch)
    if entry.event.split_from is some(source) { @batch.add(source) }
  }
}
