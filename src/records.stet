// A building's own rows. Their tables are private to this module, and each public function here
// takes a Permit, so an export can't reach them without asking access.stet first. The rules have no
// Permit, so a function that they need too has a private twin, whose name ends in `without_permit`.
part of state

// Use changes with the season, so only this much of the past counts toward it.
const recent = 24h * 30

// There's no telling what happened in a longer gap between readings, such as a monsoon.
const max_gap = 24h * 45

// Returns what the forecast needs: the readings of the 30 days up to the last one, the reading
// before those unless a long gap follows it, and every delivery since the first of them.
pub fn State.recent_history(self, permit: Permit) -> History {
  claim @is_recent_history(permit.id, result)

  @recent_history_without_permit(permit.id)
}

fn State.recent_history_without_permit(self, id: Str) -> History {
  claim @is_recent_history(id, result)

  readings = @recent_readings(id)
  since = readings.first()?.at else return History { readings }
  History { readings, deliveries: @deliveries_since(id, since) }
}

fn State.recent_readings(self, id: Str) -> List<Reading> {
  claim @are_recent_readings(id, result)

  var found = List<Reading>()
  for row in @readings.all().under(id).reversed() {
    invariant every it in found {
      @readings.row((id, it.at))?.litres == it.litres and not it.is_tick
    }

    invariant every i in 1..found.size { found[i].at < found[i - 1].at }
    invariant every i in 1..found.size { found[i - 1].at - found[i].at <= max_gap }
    invariant every it in found { found[0].at - it.at < recent }
    invariant every at: Moment {
      if _rest.rows_left().has((id, at)) {
        every it in found { at < it.at }
      } else {
        @readings.row((id, at)) is none or any it in found { it.at == at }
      }
    }

    at = row.key().1
    if found.last() is some(next) and next.at - at > max_gap { break }
    found.push(Reading { at, litres: row.value().litres })
    if found[0].at - at >= recent { break }
  }

  found.reversed()
}

fn State.deliveries_since(self, id: Str, since: Moment) -> List<Delivery> {
  claim @are_deliveries_since(id, since, result)

  var found = List<Delivery>()
  for row in @deliveries.all().under(id).reversed() {
    invariant every it in found { it.at > since and @has_saved(id, it) }
    invariant every i in 1..found.size { found[i].at < found[i - 1].at }
    invariant every at: Moment {
      if _rest.rows_left().has((id, at)) {
        every it in found { at < it.at }
      } else {
        @deliveries.row((id, at)) is none or any it in found { it.at == at }
      }
    }

    at = row.key().1
    if at <= since { break }
    found.push(Delivery { at, litres: row.value().litres, was_dry: row.value().was_dry })
  }

  found.reversed()
}

fn entries_of(entries: Entries, id: Str) -> List<(Moment, Entry)> {
  claim are_all_of(entries, id, result)

  var found = List<(Moment, Entry)>()
  for row in entries.all().under(id) {
    invariant every it in found { entries.row((id, it.0)) == it.1 }
    invariant every i in 1..found.size { found[i - 1].0 < found[i].0 }
    invariant every at: Moment {
      if _rest.rows_left().has((id, at)) {
        every it in found { it.0 < at }
      } else {
        entries.row((id, at)) is none or any it in found { it.0 == at }
      }
    }

    found.push((row.key().1, row.value()))
  }

  found
}

// ## Readings

pub fn State.all_readings(self, permit: Permit) -> List<(Moment, Entry)> {
  claim @are_all_readings(permit.id, result)

  entries_of(@readings, permit.id)
}

pub fn State.reading(self, permit: Permit, at: Moment) -> Entry? { @readings.get((permit.id, at)) }

pub fn State.add_reading(edit self, permit: Permit, at: Moment, take entry: Entry) {
  @readings.insert((permit.id, at), entry)
}

pub fn State.remove_reading(edit self, permit: Permit, at: Moment) {
  @readings.remove((permit.id, at))
}

pub fn State.remove_all_readings(edit self, permit: Permit) {
  _ = @readings.remove_range(:under(permit.id))
}

// ## Deliveries

pub fn State.all_deliveries(self, permit: Permit) -> List<(Moment, Entry)> {
  claim @are_all_deliveries(permit.id, result)

  entries_of(@deliveries, permit.id)
}

pub fn State.has_deliveries(self, permit: Permit) -> Bool { @deliveries.count_under(permit.id) > 0 }

pub fn State.delivery(self, permit: Permit, at: Moment) -> Entry? {
  @deliveries.get((permit.id, at))
}

pub fn State.add_delivery(edit self, permit: Permit, at: Moment, take entry: Entry) {
  @deliveries.insert((permit.id, at), entry)
}

pub fn State.remove_delivery(edit self, permit: Permit, at: Moment) {
  @deliveries.remove((permit.id, at))
}

// ## Proposals

pub fn State.has_proposals(self, permit: Permit) -> Bool { @proposals.count_under(permit.id) > 0 }

// These are in order of id.
pub fn State.open_proposals(self, permit: Permit) -> List<OpenProposal> {
  claim @are_open_proposals(permit.id, result)

  @open_proposals_without_permit(permit.id)
}

fn State.open_proposals_without_permit(self, id: Str) -> List<OpenProposal> {
  claim @are_open_proposals(id, result)

  @proposals.all_with_key(it => it.open, id).to_list().map(((key, row)) => row.with_id(key.1))
}

// Returns the first day from today on that has a tanker which isn't declined.
pub fn State.next_tanker_day(self, permit: Permit, today: time.Date) -> time.Date? {
  @next_tanker_day_without_permit(permit.id, today)
}

fn State.next_tanker_day_without_permit(self, id: Str, today: time.Date) -> time.Date? {
  claim (result is not none) == any tanker_id: Text {
    @proposals.row((id, tanker_id)) is some(saved)
      and saved.delivered_at is none
      and saved.answer is not :declined(_)
      and saved.terms.day >= today
  }

  var first: time.Date? = none
  for row in @proposals.all_with_key(it => it.open, id) {
    invariant (first is not none) == any tanker_id: Text {
      not _rest.rows_left().has((id, tanker_id))
        and @proposals.row((id, tanker_id)) is some(saved)
        and saved.delivered_at is none
        and saved.answer is not :declined(_)
        and saved.terms.day >= today
    }

    Proposal { terms, answer, .. } = row.value()
    if answer is not :declined(_) and terms.day >= today {
      first = min(terms.day, first else terms.day)
    }
  }

  first
}

pub fn State.proposal_if_open(self, permit: Permit, tanker_id: Str) -> Proposal? {
  found = try @proposals.get((permit.id, tanker_id))
  if found.delivered_at is none { found } else { none }
}

// Returns the tanker that this delivery closed, with its id.
pub fn State.closed_by(self, permit: Permit, at: Moment) -> (Text, Proposal)? {
  (key, proposal) = try @proposals.find(it => it.closed_by, (permit.id, at))
  (key.1, proposal)
}

pub fn State.add_proposal(edit self, permit: Permit, tanker_id: Str, take proposal: Proposal) {
  @proposals.insert((permit.id, tanker_id), proposal)
}

pub fn State.set_proposal(edit self, permit: Permit, tanker_id: Str, take proposal: Proposal) {
  @proposals.put((permit.id, tanker_id), proposal)
}

pub fn State.remove_proposal(edit self, permit: Permit, tanker_id: Str) {
  @proposals.remove((permit.id, tanker_id))
}

// ## For claims
// Code can't call these, so they need no Permit.

// Whether `history` is this building's saved records, with none missing and none made up.
pub spec fn State.is_recent_history(self, id: Str, history: History) -> Bool {
  @are_recent_readings(id, history.readings) and match history.readings.first() {
    some(first) => @are_deliveries_since(id, first.at, history.deliveries)
    none => history.deliveries.is_empty()
  }
}

spec fn State.are_recent_readings(self, id: Str, found: [Reading]) -> Bool {
  are_saved = every it in found {
    @readings.row((id, it.at))?.litres == it.litres and not it.is_tick
  }

  are_in_order = every i in 1..found.size { found[i - 1].at < found[i].at }

  // Only the first may be 30 days older than the last. A reading is only left out if it's before
  // such a one, or over 45 days before the first.
  are_recent = every i in 1..found.size { found[found.size - 1].at - found[i].at < 720h }
  are_close = every i in 1..found.size { found[i].at - found[i - 1].at <= 24h * 45 }
  miss_none = every at: Moment {
    @readings.row((id, at)) is none
      or (any it in found { it.at == at })
      or (found.size > 0 and at < found[0].at and found[found.size - 1].at - found[0].at >= 720h)
      or (found.size > 0 and found[0].at - at > 24h * 45)
  }

  are_saved and are_in_order and are_recent and are_close and miss_none
}

spec fn State.are_deliveries_since(self, id: Str, since: Moment, found: [Delivery]) -> Bool {
  are_saved = every it in found { it.at > since and @has_saved(id, it) }
  are_in_order = every i in 1..found.size { found[i - 1].at < found[i].at }
  miss_none = every at: Moment {
    at <= since or @deliveries.row((id, at)) is none or any it in found { it.at == at }
  }

  are_saved and are_in_order and miss_none
}

spec fn State.has_saved(self, id: Str, delivery: Delivery) -> Bool {
  @deliveries.row((id, delivery.at)) is some(saved)
    and saved.litres == delivery.litres
    and saved.was_dry == delivery.was_dry
}

// Whether the tank has been read at two different times.
pub spec fn State.has_two_readings(self, id: Str) -> Bool {
  any first: Moment {
    any second: Moment {
      first < second
        and @readings.row((id, first)) is not none
        and @readings.row((id, second)) is not none
    }
  }
}

pub spec fn State.saved_building(self, id: Str) -> Building? {
  row = try @buildings.row(id)
  row.read(private_rows.read_as(row.owner))
}

spec fn are_all_of(entries: Entries, id: Str, found: [(Moment, Entry)]) -> Bool {
  are_saved = every it in found { entries.row((id, it.0)) == it.1 }
  are_in_order = every i in 1..found.size { found[i - 1].0 < found[i].0 }
  miss_none = every at: Moment {
    entries.row((id, at)) is none or any it in found { it.0 == at }
  }

  are_saved and are_in_order and miss_none
}

pub spec fn State.are_all_readings(self, id: Str, found: [(Moment, Entry)]) -> Bool {
  are_all_of(@readings, id, found)
}

pub spec fn State.are_all_deliveries(self, id: Str, found: [(Moment, Entry)]) -> Bool {
  are_all_of(@deliveries, id, found)
}

// Whether these are this building's open proposals, each once and in order of id.
pub spec fn State.are_open_proposals(self, id: Str, found: [OpenProposal]) -> Bool {
  are_saved = every it in found {
    @proposals.row((id, it.id)) is some(saved)
      and saved.delivered_at is none
      and saved.terms == it.terms
      and saved.answer == it.answer
  }

  are_in_order = every i in 1..found.size { found[i - 1].id < found[i].id }
  miss_none = every tanker_id: Text {
    if @proposals.row((id, tanker_id)) is some(saved) and saved.delivered_at is none {
      any it in found { it.id == tanker_id }
    }
  }

  are_saved and are_in_order and miss_none
}

// Whether no proposal differs between two states, apart from this one.
pub spec fn State.only_differs_in(self, other: State, building_id: Str, tanker_id: Str) -> Bool {
  @proposals.differs_only_at(other.proposals, (building_id, tanker_id))
}

// Whether this is `other` with these tankers of one building confirmed, and no other change.
pub spec fn State.only_confirms(
  self,
  other: State,
  building_id: Str,
  proposals: [OpenProposal],
) -> Bool {
  identical(self, State { ..other, proposals: @proposals }) and every key: (Text, Text) {
    if key.0 == building_id and any it in proposals { it.id == key.1 } {
      other.proposals.row(key) is some(was)
        and @proposals.row(key) == Proposal { ..was, answer: :confirmed }
    } else {
      identical(@proposals.row(key), other.proposals.row(key))
    }
  }
}

// Whether two states have the same rows for this building.
pub spec fn State.agrees_on(self, other: State, id: Str) -> Bool {
  identical(@buildings.row(id), other.buildings.row(id))
    and (every tanker_id: Text {
      identical(@proposals.row((id, tanker_id)), other.proposals.row((id, tanker_id)))
    })
    and (every at: Moment {
      identical(@readings.row((id, at)), other.readings.row((id, at)))
    })
    and (every at: Moment {
      identical(@deliveries.row((id, at)), other.deliveries.row((id, at)))
    })
}

pub spec fn State.saved_reading(self, id: Str, at: Moment) -> Entry? { @readings.row((id, at)) }

pub spec fn State.saved_delivery(self, id: Str, at: Moment) -> Entry? { @deliveries.row((id, at)) }

pub spec fn State.saved_proposal(self, building_id: Str, tanker_id: Str) -> Proposal? {
  @proposals.row((building_id, tanker_id))
}
