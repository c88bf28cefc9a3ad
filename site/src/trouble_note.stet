// A tanker's warning, wherever the tanker is listed.
import icons { Icon }
import time
import ../../share/tankers { Tanker, Trouble }
import ../../share/words

pub view TroubleNote(tanker: Tanker, today: time.Date) {
  if tanker.trouble is some(trouble) {
    <p class="trouble">
      <Icon name={icons.triangle_alert}/>"{trouble_text(trouble)}{limit_missed(tanker, today)}"
    </p>
  }
}

table trouble_text(trouble: Trouble) -> Str {
  :passed      => "That day has passed, and no delivery is recorded."
  :other_load  => "The size of this building's load has changed since."
  :no_forecast => "There's no longer a forecast, so the load may not fit."
  :too_early   => "By the latest forecast, a full load won't fit that day."
  :too_late    => "By the latest forecast, the tank runs dry before that day."
}

// A later tanker's window is nowhere else on the screen.
fn limit_missed(tanker: Tanker, today: time.Date) -> Text {
  match (tanker.trouble, tanker.window) {
    (some(:too_early), some(window)) => " It fits from {words.moment(window.fits_at, today)}."
    (some(:too_late), some(window)) => " It's dry from {words.moment(window.empty_at, today)}."
    else => ""
  }
}
