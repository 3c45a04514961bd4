// The names that the district gives to things.

const code_chars = ascii_set_where(c => c is 'a'..='z' | '0'..='9' | '-' | '_')

// Identifies a school, a year, an employee, a fund, a role or a grade band. There are no capitals,
// so that E17 and e17 can't be two employees who each work full time.
pub type Code = Text
  where 1 <= it.size <= 40 and it.bytes.all(c => code_chars.has(c)),
    "must be 1 to 40 lower-case letters, digits, - or _"

pub type Name = Text
  where not it.is_blank() and it.char_count() <= 200, "must be 1 to 200 characters"
