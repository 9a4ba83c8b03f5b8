// Which differences between names count, and which names nobody may have.
import unicode

// The findings say these where a name would be, so nobody may be called by one.
pub table StandIn | text: Str {
  unknown         | "unknown"
  unresolved      | "unresolved"
  nobody_known    | "nobody known"
}

// For the start of a line.
pub fn StandIn.capitalized(self) -> Text { "{@text[..1].upper_ascii()}{@text[1..]}" }

const reserved_keys: List<Text> = StandIn.all.map(stand_in => key_of(stand_in.text))

const dot_above = '\u{307}'

// Two names are the same if their keys are. Case, extra spaces and invisible characters don't
// count.
pub fn key_of(name: Str) -> Text {
  var visible = ""
  for char in name.chars {
    if not is_invisible(char) { visible.push_char(char) }
  }

  with_one_i(unicode.name_key(on_one_line(visible)))
}

pub fn is_blank(name: Str) -> Bool { key_of(name).is_empty() }
pub fn is_reserved(name: Str) -> Bool { reserved_keys.has(key_of(name)) }

pub fn on_one_line(text: Str) -> Text { unicode.words(text).join(" ") }

pub fn is_invisible(char: Char) -> Bool {
  unicode.is_default_ignorable(char) or unicode.category(char) is :format
}

// Turkish pairs ı with I and i with İ, and a name doesn't tell its language. In lower case, İ is an
// i with a second dot.
fn with_one_i(lower_case: Str) -> Text {
  var key = "", is_on_i = false
  for char in unicode.nfd(lower_case.replace("ı", "i")).chars {
    if unicode.category(char) is not :nonspacing_mark { is_on_i = char == 'i' }
    if not (is_on_i and char == dot_above) { key.push_char(char) }
  }

  unicode.nfc(key)
}
