// A caretaker's readings of how much water is left.
import calls { Seen }
import server/backend { Tx, User }
import ../share/chennai
import ../share/form_id { FormId }
import ../share/words
import ./access
import ./logbook { Line, When }
import ./state { Entry, State }
import ./usage { Litres }

// Anyone can join, and the dispatcher's board goes through every building's recent readings.
const max_readings_a_day = 24

export mutation add(
  user: User,
  edit db: State,
  edit tx: Tx,
  id: Text,
  litres: Litres,
  when: When?,
  _form_id: FormId = 0,
) {
  claim if succeeds {
    db.saved_reading(id, logbook.moment_meant(when, tx.now))?.litres == litres
  }

  permit = access.permit(db, user, id, :look_after)
  logbook.check_fits(permit, litres)
  at = logbook.past_moment(when, tx.now)
  today = chennai.day(tx.now)
  if db.reading(permit, at) is not none {
    fail calls.invalid(
      "There's already a reading for {words.moment(at, today)}. To correct it, remove it first."
    )
  }

  day = chennai.day(at)
  if db.all_readings(permit).count(it => chennai.day(it.0) == day) >= max_readings_a_day {
    fail calls.invalid(
      "{words.day(day, today)} already has {max_readings_a_day} readings. Remove one first."
    )
  }

  db.add_reading(permit, at, Entry { litres, author_id: user.id })
}

export mutation remove(user: User, edit db: State, seen: Seen<Line>, _form_id: FormId = 0) {
  Line { building_id, at, .. } = seen.value
  permit = access.permit(db, user, building_id, :look_after)
  entry = db.reading(permit, at) else return
  seen.check_unchanged(logbook.line(db, permit, :reading, at, entry))
  db.remove_reading(permit, at)
}
