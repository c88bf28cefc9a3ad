// The rules that run after every change, whichever mutation, job or sign-up made it. A change that
// breaks one saves nothing. A `proved require` also has `stet prove` show that no change does.
part of state

pub State is saved_state.Stored {
  keeps_members = true
  keeps_jobs = true
  staff_role = Role.dispatcher.rank()  // The lowest rank for an export that takes `Staff`.

  fn rules(before: State, after: State, edit tx: saved_state.Tx) {
    // A new table won't compile until it's listed here.
    State { names, buildings: _ } = after

    only_own_name = names.all_changes(before.names, (member_id, _, _) => member_id == tx.user_id)
    tx.guard_rule(
      "only a dispatcher can set someone else's name",
      only_own_name or roles.can_dispatch(tx.role),
    )

    // The helpers are handed a way to look inside a building, so that no route can borrow theirs.
    building_rules(before, after, edit tx, stored => {
      stored.read(private_rows.read_as(stored.owner))?.details
    })
  }
}

fn building_rules(
  before: State,
  after: State,
  edit tx: saved_state.Tx,
  details_of: fn(Private<Building>) -> Details?,
) {
  // All that a dispatcher may change is what's outside the details, such as the caretaker.
  only_own_details = after.buildings.all_changes(before.buildings, (_, was, now) => {
    is_own =
      (was?.owner else tx.user_id) == tx.user_id and (now?.owner else tx.user_id) == tx.user_id
    keeps_details =
      was is some(old_row) and now is some(new_row) and details_of(old_row) == details_of(new_row)
    is_own or (keeps_details and roles.can_dispatch(tx.role))
  })

  tx.guard_rule("only its caretaker adds, edits or removes a building", only_own_details)
}
