import browser
import fields
import widgets/toasts
import ../entry { read_entry }

// A labeled input for a value of the plan. An entry that its type refuses is explained, and the
// field goes back to the value. One that's optional can be left blank, which calls `on.clear`.
pub view Field<T: fields.Fields + Owned + Copy + Shown>(
  label: Str,
  shown: T?,
  unit: Str = "",
  is_optional: Bool = false,
  on.enter: T,
  on.clear,
  ...input,
) {
  fn enter(text: Str) {
    if is_optional and text.is_blank() { return on.clear() }
    entered = read_entry<T>(text) catch refusal {
      return toasts.show("{label}: {refusal.reason}", kind: :warning)
    }

    on.enter(entered)
  }

  <label>
    {label}
    <span class="input">
      <input value={shown.map(it => "{it}") else ""} on.change={enter(value)} .../>
      <span class="muted unit" aria-hidden="true">{unit}</span>
    </span>
  </label>
}

// Takes the focus from any field, which saves what's being typed there. A finger wouldn't do that
// until it was lifted, and the field may have gone by then.
pub fn leave_field() {
  if document.active_element is some(focused) { focused.blur() }
}
