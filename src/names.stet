// People's names: how they're read, and how they're written in a rule.
import unicode
import ./failures { Mistake }

// Returns the one spelling by which a person is known, so that stray spaces and the two ways of
// encoding an accent don't split someone in two.
pub fn parse_name(written: Str) -> Text {
  name = unicode.trim(written)
  if name.is_empty() { fail Mistake { message: "a name can't be blank" } }
  if name.chars.any(c => c is '\u{0}'..='\u{1f}' | '\u{7f}'..='\u{9f}') {
    fail Mistake { message: "a name can't hold a line break or other control character" }
  }

  unicode.nfc(name)
}

// Writes a name as a rule has it: in double quotes, with each quote inside it written twice.
pub fn quoted(name: Str) -> Text { `"` + name.replace(`"`, `""`) + `"` }

// What someone is called after a rename.
pub fn name_after(name: Str, old_name: Str, new_name: Str) -> Text {
  claim (name == old_name and result == new_name) or (name != old_name and result == name)

  if name == old_name { new_name } else { name }
}
