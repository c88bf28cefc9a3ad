// The buildings on the run sheet.
import unicode
import server/backend { Now, Staff, User }
import ./access
import ./state { State }
import ./summary
import ./summary { Summary }

// Each is sent once, however many stops it has. They're in order of area, so that neighbours are
// together.
export query planned(staff: Staff, db: State, now: Now) -> List<Summary> {
  user = User.of_staff(staff)
  access.visible_buildings(db, user)
    .map(permit => summary.of(db, user, permit, now))
    .filter(it => it.schedule.tankers.any(tanker => tanker.is_stop()))
    .sorted_by(it => unicode.name_key(it.details.area))
}
