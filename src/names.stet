// What stages, setups and their parts are called. A setup has no other text, so that it has nowhere
// to put a note about a patient.
pub type Name = Text where is_name(it), "must be 1 to 40 of a-z, 0-9, _ and -"

fn is_name(text: Str) -> Bool {
  1 <= text.size <= 40 and text.bytes.all(c => c is 'a'..='z' | '0'..='9' | '_' | '-')
}
