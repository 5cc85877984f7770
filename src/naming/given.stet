// Facts that people give for recipes to copy: a job's details, such as its order number, and a
// client's names for languages.
import unicode
import ./language { Language }
import ./paths

const max_details = 8
const max_names = 200
const max_key_letters = 20
const max_value_bytes = 100

pub type DetailKey = Text
  where 1 <= it.size <= max_key_letters and it.bytes.all(byte => byte is 'a'..='z'),
    "must be 1 to 20 letters from a to z"

// It has no slash, so it can't add a folder to a path.
pub type Value = Text
  where 1 <= it.size <= max_value_bytes and it.bytes.all(byte => byte is not '/' | '\\' | ':')

pub type Details = Map<DetailKey, Value>
pub type Names = Map<Language, Value>

// A value is plain text until here, since its size only counts once it's composed.
fn read_value(text: Str) -> Value? {
  if paths.has_control_character(text) { none } else { Value.of(unicode.nfc(text)) }
}

pub fn read_details(sent: Map<DetailKey, Text>) -> Details? { read_values(sent, max_details) }

pub fn read_names(sent: Map<Language, Text>) -> Names? { read_values(sent, max_names) }

fn read_values<K: Key + Copy>(sent: Map<K, Text>, max_count: Size) -> Map<K, Value>? {
  if sent.size > max_count { return none }
  var values = Map<K, Value>()
  for key, text in sent { values[key] = try read_value(text) }
  values
}
