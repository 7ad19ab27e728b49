// The names that people give things.

const slug_bytes = ascii_set_where(c => c is 'a'..='z' | '0'..='9' | '-')

// What an account, a key or a reserve is called in a URL, such as "la-selva".
pub type Slug = Text
  where 1 <= it.size <= 80 and it.bytes.all(byte => slug_bytes.has(byte)),
    "must be 1 to 80 lower-case letters, digits or hyphens"
