// The name of an ingredient or a unit. "Milk" and " milk" are the same name, which is "milk".
import unicode

const max_chars = 80

pub type Name { key: Text }
pub Name is Ordered

// The base unit of count.
pub const each_unit = Name { key: "each" }

pub Name is Shown {
  fn text(self) -> Text { @key }
}

pub Name is FromText {
  misfit = "must have 1 to 80 characters, and no slash or control character"

  fn read(text: Str) -> Name? {
    key = unicode.name_key(text)
    if not 1 <= key.char_count() <= max_chars { return none }

    // A name has to work as one segment of a path.
    if key == "." or key == ".." { return none }
    if key.chars.any(char => char == '/' or char.is_unsafe_to_print()) { return none }
    Name { key }
  }

  inline fn read_saved(text: Str) -> Name? { Name { key: text } }
}

expect Name.read(" Crème Fraîche ") == Name { key: "crème fraîche" }
expect Name.read(each("", " ", "..", "a/b", "a\nb", "a".repeat(81))) is none
