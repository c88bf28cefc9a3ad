// How to find a building, and phone its caretaker.
import icons { Icon }
import ../../src/summary { Summary }

// These are items for a list whose class is "facts".
pub view Contact(building: Summary) {
  live details = building.details

  <li><Icon name={icons.map_pin}/>"{@details.address}, {@details.area}"</li>
  <li>
    <Icon name={icons.phone}/>
    <span>
      "{building.caretaker}, " <a href={dial_link(@details.phone)}>{@details.phone}</a>
    </span>
  </li>
}

// A plus sign would be escaped if it came through a hole, and not every phone dials that.
pub fn dial_link(phone: Str) -> Href {
  digits = phone.bytes.filter(c => c.is_digit()).utf8_lossy()
  if phone.has('+') { "tel:+{digits}" } else { "tel:{digits}" }
}
