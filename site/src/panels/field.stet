import fields
import widgets/toasts
import ../entry { read_entry }

// A labeled input for a value of the plan. An entry that its type refuses is explained, and the
// field goes back to the value.
pub view Field<T: fields.Fields + Owned + Copy + Shown>(
  label: Str,
  shown: T,
  unit: Str = "",
  on.enter: T,
  ...input,
) {
  fn enter(text: Str) {
    entered = read_entry<T>(text) catch refusal {
      return toasts.show("{label}: {refusal.reason}", kind: :warning)
    }

    on.enter(entered)
  }

  <label>
    {label}
    <span class="input">
      <input value="{shown}" on.change={enter(value)} .../>
      <span class="muted unit" aria-hidden="true">{unit}</span>
    </span>
  </label>
}
