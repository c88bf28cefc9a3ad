// The rarer changes to a building: a new caretaker, a pause in deliveries, and removing it.
import calls { Seen }
import server/backend { Staff, Tx, User }
import server/private_rows { Private }
import ../share/chennai
import ../share/form_id { FormId }
import ../share/words
import ./access
import ./roles
import ./state { Building, Details, State }

pub data Tenure { building_id: Text, caretaker_id: Text }

// The building keeps its records and its tankers, and its old caretaker can no longer see it.
export mutation hand_over(
  staff: Staff,
  edit db: State,
  edit tx: Tx,
  seen: Seen<Tenure>,
  successor_id: Text,
  _form_id: FormId = 0,
) {
  permit = access.permit(db, User.of_staff(staff), seen.value.building_id, :dispatch)
  seen.check_unchanged(Tenure { building_id: permit.id, caretaker_id: permit.caretaker_id })
  is_caretaker = tx.members.get(successor_id) is some(member)
    and not member.disabled
    and not roles.can_dispatch(member.role)
  if not is_caretaker {
    fail calls.invalid("Choose a caretaker whose account is enabled.", field: "successor_id")
  }

  db.buildings.put(permit.id, Private(successor_id, permit.building))
  tx.withhold_stored_responses(permit.caretaker_id)
}

export mutation set_paused(user: User, edit db: State, edit tx: Tx, id: Text, is_paused: Bool) {
  permit = access.permit(db, user, id, :pause)
  today = chennai.day(tx.now)
  if is_paused and db.next_tanker_day(permit, today) is some(day) {
    fail calls.invalid(
      "The tanker for {words.day(day, today)} has to be declined or withdrawn first."
    )
  }

  db.buildings.put(permit.id, Private(permit.caretaker_id, Building {
    ..permit.building,
    is_paused,
  }))
}

// This is for a building that was added by mistake. Deliveries are the supplier's record, so a
// building that has any can only be paused.
export mutation remove(user: User, edit db: State, id: Text, seen: Seen<Details>) {
  permit = access.permit(db, user, id, :look_after)
  seen.check_unchanged(permit.building.details)
  if db.has_deliveries(permit) or db.has_proposals(permit) {
    fail calls.invalid(
      "A building that has a delivery or a proposal can't be removed. Pause its deliveries instead."
    )
  }

  db.remove_all_readings(permit)
  db.buildings.remove(permit.id)
}
