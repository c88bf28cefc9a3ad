// The part of a form that asks when a reading was taken, or a delivery came.
import time
import ./form_fields { Field }

// What the person has said about that. Once they've typed in either field, it keeps the day that
// the Date field began with, so that no later suggestion changes or hides what they typed.
type Said = nothing | just_now | earlier | typed_over(time.Date)

// Gives the day that the Date field begins with, or none to hide the fields.
fn starting_day(said: Said, suggested_day: time.Date, today: time.Date) -> time.Date? {
  match said {
    :nothing => if suggested_day < today { suggested_day } else { none }
    :just_now => none
    :earlier => suggested_day
    :typed_over(day) => day
  }
}

// While the date and time aren't drawn, the server is sent none and uses its own clock.
pub view WhenFields(question: Str, suggested_day: time.Date, today: time.Date) {
  var said = Said.nothing
  live day = starting_day(@said, suggested_day, today)

  <label>
    <input
      type="checkbox"
      checked={@day is not none}
      on.change={@said = if checked { :earlier } else { :just_now }}
    />
    {question}
  </label>
  if @day is some(day) {
    // A field that's only partly filled in sends no input event.
    <div
      class="pair"
      on.input={@said = :typed_over(day)}
      on.keydown={if event.key.to_int() is not none { @said = :typed_over(day) }}
    >
      <Field label="Date" name="when.day" type="date" value={day} required/>
      <Field label="Time" name="when.clock" type="time" required/>
    </div>
  }
}
