// The dispatcher's record of what the tankers have delivered.
import calls { Seen }
import server/backend { Staff, Tx, User }
import ../share/chennai
import ../share/words
import ./access
import ./logbook
import ./logbook { Line, When }
import ./state { Entry, State, Volume }

// No tanker unloads this quickly, so two deliveries this close are one that's been entered twice.
const min_gap = 10m

export mutation record(
  staff: Staff,
  edit db: State,
  edit tx: Tx,
  id: Text,
  litres: Volume,
  when: When?,
  was_dry: Bool = false,
) {
  claim if succeeds {
    db.saved_delivery(id, logbook.moment_meant(when, tx.now)) is some(saved)
      and saved.litres == litres
      and saved.was_dry == was_dry
  }

  permit = access.permit(db, User.of_staff(staff), id, :dispatch)
  logbook.check_fits(permit, litres)
  at = logbook.past_moment(when, tx.now)
  if db.all_deliveries(permit).first_where(it => (it.0 - at).abs() < min_gap) is some(twin) {
    fail calls.invalid(
      "A delivery is already recorded for {words.moment(twin.0, chennai.day(tx.now))}. If this was a second tanker, enter the time that it finished."
    )
  }

  db.add_delivery(permit, at, Entry { litres, author_id: staff.id, was_dry })
}

export mutation remove(staff: Staff, edit db: State, seen: Seen<Line>) {
  Line { building_id, at, .. } = seen.value
  permit = access.permit(db, User.of_staff(staff), building_id, :dispatch)
  entry = db.delivery(permit, at) else return
  seen.check_unchanged(logbook.line(db, permit, :delivery, at, entry))
  db.remove_delivery(permit, at)
}
