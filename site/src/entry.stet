// Reads what's typed in a field, or says why it can't be used. Outside a form, Stet's own reading
// only says "This isn't valid.", and not the sentence that the field's type has.
import fields

pub data Refusal { reason: Text }

// The fields module reads records, so this holds one value as a record.
data Entry<T> { value: T }
Entry<T: fields.Fields> is fields.Fields

pub fn read_entry<T: fields.Fields + Owned + Copy>(text: Str) -> T {
  // `fields.blank` has the same answer, but with it a build can't prove that module's guards.
  kind = fields.inspect<Entry<T>>(Map())[1].kind
  var typed = Map<Text, Text>()
  typed["value"] = if kind is :text { text } else { plain_number(text.trim()) }
  if fields.read<Entry<T>>(typed) is some(entry) { return entry.value }

  reason: Text = match fields.inspect<Entry<T>>(typed)[1].problem {
    some(:breaks(:against(rule))) => rule.message
    some(:required) => "This can't be left blank."
    _ if typed["value"].bytes.all(byte => byte.is_digit()) => "That's far too large."
    _ if kind is :int => "Enter a whole number."
    _ if kind is :decimal(2) => "Enter a number with at most two decimal places."
    else => "Enter a number with at most one decimal place."
  }

  fail Refusal { reason }
}

// Greek writes 120.000 and 3,5 where English writes 120,000 and 3.5. No field takes three decimal
// places, so either mark separates thousands if it has three digits after it.
fn plain_number(text: Str) -> Text {
  groups = text.split(if text.has(',') { ',' } else { '.' }).list()
  has_thousands = (groups[0].to_int() else 0) > 0
    and groups[0].size <= 3
    and groups[1..].all(group => group.size == 3)
  groups.join(if has_thousands { "" } else { "." })
}
