// What the forms share.
import ../../share/form_id { FormId }

// An input and its label. If what's typed is refused, Stet puts the reason after the label, inside
// the div.
pub view Field(label: Str, hint: Str = "", ...input) {
  <div class="field">
    <label>{label} <input .../></label>
    if not hint.is_empty() { <small class="muted">{hint}</small> }
  </div>
}

pub fn new_form_id() -> FormId { Random.below(1 << 50) }

// Sends the `_form_id` of a mutation that's passed `form`.
pub view FormIdField() {
  var id = new_form_id()

  <input type="hidden" name="form_id" value={@id}/>
}
