// What things are called.

const code_chars = ascii_set_where(c => c is 'a'..='z' | 'A'..='Z' | '0'..='9' | '-' | '_' | '.')

fn is_code(text: Str) -> Bool {
  1 <= text.size <= 64 and text[0] != '.' and text.bytes.all(c => code_chars.has(c))
}

// A supplier's name or a part number. It can go in a path as it is.
pub type Code = Text
  where is_code(it), "must be 1 to 64 letters, digits, -, _ or ., and not begin with ."

// A description for people.
pub type Title = Text
  where it.size <= 200 and not it.is_blank(), "must be 1 to 200 bytes, and not blank"

// A component is known by its supplier and that supplier's own part number. Since each supplier has
// its own set of codes, a code that's taken reveals nothing about a competitor.
pub data ComponentId { supplier: Code, code: Code }

pub fn ComponentId.key(self) -> (Text, Text) { (@supplier, @code) }
