// Facts that people give for recipes to copy, such as a job's order number.
import unicode
import ./paths

const max_details = 8
const max_key_letters = 20
const max_value_bytes = 100

pub type DetailKey = Text
  where 1 <= it.size <= max_key_letters and it.bytes.all(byte => byte is 'a'..='z'),
    "must be 1 to 20 letters from a to z"

// It has no slash, so it can't add a folder to a path.
pub type Value = Text
  where 1 <= it.size <= max_value_bytes and it.bytes.all(byte => byte is not '/' | '\\' | ':')

pub type Details = Map<DetailKey, Value>

// A value is plain text until here, since its size only counts once it's composed.
fn read_value(text: Str) -> Value? {
  if paths.has_control_character(text) { none } else { Value.of(unicode.nfc(text)) }
}

pub fn read_details(sent: Map<DetailKey, Text>) -> Details? {
  if sent.size > max_details { return none }
  var details = Details()
  for key, text in sent { details[key] = try read_value(text) }
  details
}
