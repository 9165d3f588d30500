// Reads the name that someone has typed for a sensor or a site, and puts names in order.
import locale
import unicode
import ./rules/plan { can_name_sensor, can_name_site }
import ./rules/sites { Name, name_key }

pub table NameError | message: Str {
  blank             | "Give it a name."
  too_long          | "Keep the name to 40 characters."
  taken             | "That name is taken."
  office            | "The moving lists use that name for the campaign's office."
}

pub fn read_name(typed: Str, taken: [Name]) -> Name {
  // The plan will accept it.
  claim if succeeds {
    can_name_sensor(result) and taken.all(other => name_key(other) != name_key(result))
  }

  trimmed = unicode.trim(typed)
  if not can_name_sensor(trimmed) { fail NameError.blank }
  if taken.any(other => name_key(other) == name_key(trimmed)) { fail NameError.taken }
  Name.of(trimmed) else fail NameError.too_long
}

pub fn read_site_name(typed: Str, taken: [Name]) -> Name {
  claim if succeeds {
    can_name_site(result) and taken.all(other => name_key(other) != name_key(result))
  }

  name = read_name(typed, taken)
  if not can_name_site(name) { fail NameError.office }
  name
}

// Sorts as a reader would. A table's rows go through this first, since it keeps their order for
// ties, and would number its headings if it sorted by name too.
pub fn alphabetical<T: Copy + Owned>(take items: List<T>, name_of: fn(T) -> Text) -> List<T> {
  locale.sort_by(edit items, name_of)
  items
}

expect read_name(" मैना ", ["Koel"]) == "मैना"
expect read_name("koel ", ["Koel"]) fails NameError.taken
expect read_name("\u{a0}", []) fails NameError.blank
expect read_name("x".repeat(41), []) fails NameError.too_long
expect read_site_name("Aya  Nagar", ["Aya Nagar"]) fails NameError.taken
expect read_site_name(" office", []) fails NameError.office
expect read_site_name("Post Office", []) == "Post Office"
expect read_name("Ko\u{1}el", ["Koel"]) fails NameError.taken
expect read_site_name("Office\u{2800}", []) fails NameError.office
