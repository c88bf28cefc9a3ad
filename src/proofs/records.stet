// Lemmas for privacy.stet. If two states have the same rows for a building, a walk over its
// records gives the same list in each, whatever else is in their tables.
part of state

pub proof fn same_history(db: State, other: State, id: Str, a: History, b: History) {
  require db.agrees_on(other, id), db.is_recent_history(id, a), other.is_recent_history(id, b)
  claim identical(a, b)

  readings_are_among(db, id, a.readings, b.readings)
  readings_are_among(db, id, b.readings, a.readings)
  same_members_sorted(a.readings, b.readings, (x, y) => x.at < y.at)
  if a.readings.first() is some(first) {
    same_deliveries(db, id, first.at, a.deliveries, b.deliveries)
  }
}

proof fn readings_are_among(db: State, id: Str, a: [Reading], b: [Reading]) {
  require db.are_recent_readings(id, a), db.are_recent_readings(id, b)
  claim every x in a {
    any y in b { identical(x, y) }
  }

  if a.size > 0 {
    prove a[a.size - 1].at == b[b.size - 1].at
    prove db.readings.row((id, b[0].at)) is not none
    prove db.readings.row((id, a[0].at)) is not none
    prove b[0].at <= a[0].at
  }
}

proof fn same_deliveries(db: State, id: Str, since: Moment, a: [Delivery], b: [Delivery]) {
  require db.are_deliveries_since(id, since, a), db.are_deliveries_since(id, since, b)
  claim identical(a, b)

  same_members_sorted(a, b, (x, y) => x.at < y.at)
}

pub proof fn same_entries(
  db: State,
  other: State,
  id: Str,
  a: [(Moment, Entry)],
  b: [(Moment, Entry)],
) {
  require db.agrees_on(other, id)
  require (db.are_all_readings(id, a) and other.are_all_readings(id, b))
    or (db.are_all_deliveries(id, a) and other.are_all_deliveries(id, b))
  claim identical(a, b)

  same_members_sorted(a, b, (x, y) => x.0 < y.0)
}

pub proof fn same_proposals(
  db: State,
  other: State,
  id: Str,
  a: [OpenProposal],
  b: [OpenProposal],
) {
  require db.agrees_on(other, id), db.are_open_proposals(id, a), other.are_open_proposals(id, b)
  claim identical(a, b)

  same_members_sorted(a, b, (x, y) => x.id < y.id)
}
