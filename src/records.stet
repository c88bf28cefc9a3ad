// A building's own rows. Their tables are private to this module, and each public function here
// takes a Permit, so an export can't reach them without asking access.stet first.
part of state

// Use changes with the season, so only this much of the past counts toward it.
const recent = 24h * 30

// Returns what the forecast needs: the readings of the 30 days up to the last one, the reading
// before those, and every delivery since.
pub fn State.recent_history(self, permit: Permit) -> History { @history_of(permit.id) }

fn State.history_of(self, id: Str) -> History {
  var readings = List<Reading>(), deliveries = List<Delivery>()
  for row in @readings.all().under(id).reversed() {
    at = row.key().1
    readings.push(Reading { at, litres: row.value().litres })
    if readings[0].at - at >= recent { break }
  }

  since = readings.last()?.at else return History { readings }
  for row in @deliveries.all().under(id).reversed() {
    at = row.key().1
    if at <= since { break }
    deliveries.push(Delivery { at, litres: row.value().litres })
  }

  History { readings: readings.reversed(), deliveries: deliveries.reversed() }
}

// ## Readings

pub fn State.all_readings(self, permit: Permit) -> List<(Moment, Entry)> {
  @readings.all().under(permit.id).map(row => (row.key().1, row.value()))
}

pub fn State.reading(self, permit: Permit, at: Moment) -> Entry? { @readings.get((permit.id, at)) }

pub fn State.add_reading(edit self, permit: Permit, at: Moment, take entry: Entry) {
  @readings.insert((permit.id, at), entry)
}

pub fn State.remove_reading(edit self, permit: Permit, at: Moment) {
  @readings.remove((permit.id, at))
}

pub fn State.remove_all_readings(edit self, permit: Permit) {
  _ = @readings.remove_range(:under(permit.id))
}

// ## Deliveries

pub fn State.all_deliveries(self, permit: Permit) -> List<(Moment, Entry)> {
  @deliveries.all().under(permit.id).map(row => (row.key().1, row.value()))
}

pub fn State.delivery(self, permit: Permit, at: Moment) -> Entry? {
  @deliveries.get((permit.id, at))
}

pub fn State.add_delivery(edit self, permit: Permit, at: Moment, take entry: Entry) {
  @deliveries.insert((permit.id, at), entry)
}

pub fn State.remove_delivery(edit self, permit: Permit, at: Moment) {
  @deliveries.remove((permit.id, at))
}

// ## Proposals

pub fn State.proposal(self, permit: Permit) -> Proposal? { @proposals.get(permit.id) }

// This is for claims, and can't be called by code.
pub spec fn State.saved_proposal(self, building_id: Str) -> Proposal? {
  @proposals.row(building_id)
}

pub fn State.open_proposal(self, permit: Permit) -> Proposal? {
  if @proposal(permit) is some(latest) and latest.delivered_at is none { latest } else { none }
}

pub fn State.set_proposal(edit self, permit: Permit, take proposal: Proposal) {
  @proposals.put(permit.id, proposal)
}

pub fn State.remove_proposal(edit self, permit: Permit) { @proposals.remove(permit.id) }
