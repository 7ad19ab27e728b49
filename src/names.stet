// The names that people give things.
import unicode

const slug_bytes = ascii_set_where(c => c is 'a'..='z' | '0'..='9' | '-')

// What an account, a key or a reserve is called in a URL, such as "la-selva".
pub type Slug = Text
  where 1 <= it.size <= 80 and it.bytes.all(byte => slug_bytes.has(byte)),
    "must be 1 to 80 lower-case letters, digits or hyphens"

// A name that people read, such as a key's title or a species. Some that were saved are all
// invisible characters, and have to fit it too. So a route takes a NewName for what it will save.
pub type Name = Text
  where it.size <= 300 and is_one_line(it), "must be one line of up to 300 bytes, and not blank"

fn is_one_line(text: Str) -> Bool {
  not unicode.trim(text).is_empty() and text.bytes.all(byte => byte >= ' ')
}

pub type NewName = Name where is_visible(it), "must be one line of up to 300 bytes, and not blank"

// Whether it has more than spaces and the invisible characters that `reading` ignores.
pub fn is_visible(text: Str) -> Bool {
  text.chars.any(char => not char.is_space() and not unicode.is_default_ignorable(char))
}

// Two texts read the same if they have the same reading, which ignores case, extra spaces, how an
// accent was typed, and invisible characters such as a soft hyphen.
pub fn reading(text: Str) -> Text {
  var spaced = ""
  for char in text.chars {
    if unicode.is_default_ignorable(char) { continue }
    spaced.push_char(if char.is_space() { ' ' } else { char })
  }

  unicode.name_key(spaced.words().list().join(" "))
}

// Specialists and rangers type names separately. Two spellings are the same species if they have
// the same id. Reserves' lists are stored by it, so a change to it needs a migration.
pub fn species_id(name: Str) -> Text { reading(name) }

expect species_id("  Atta\u{a0} CEPHALOTES ") == "atta cephalotes"
expect species_id("Isoe\u{308}tes storkii") == species_id("Isoëtes storkii")
expect species_id("Inga alba") != species_id("Ingaalba")

// The id of a name's first word, if it has no other but "sp." or "spp.".
pub fn genus_alone(name: Str) -> Text? {
  // An id is slow to work out, and this rules out most names without one.
  if name.words().filter(word => is_visible(word)).get(1) is some(second) and not second.has('.') {
    return none
  }

  id = species_id(name)
  (genus, rest) = id.cut(' ')
  if genus != "" and rest is none | some("sp." | "spp.") { genus } else { none }
}
