// Reads the name that someone has typed for a sensor or a site.
import unicode
import ./rules/sites { Name }

pub table NameError | message: Str {
  blank             | "Give it a name."
  too_long          | "Keep the name to 40 characters."
  taken             | "That name is taken."
}

// Names that differ only in case would be mixed up on a moving list.
pub fn read_name(typed: Str, taken: [Name]) -> Name {
  trimmed = unicode.trim(typed)
  if trimmed.is_blank() { fail NameError.blank }
  if taken.any(other => unicode.name_key(other) == unicode.name_key(trimmed)) {
    fail NameError.taken
  }

  Name.of(trimmed) else fail NameError.too_long
}

expect read_name(" मैना ", ["Koel"]) == "मैना"
expect read_name("koel ", ["Koel"]) fails NameError.taken
expect read_name("\u{a0}", []) fails NameError.blank
expect read_name("x".repeat(41), []) fails NameError.too_long
