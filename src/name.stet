// What the circle calls a station, a type of defect or a measure.
import unicode

// It's kept in lower case, so that "Burr" and "burr" can't become two defects.
pub data Name { key: Text }

pub Name is Shown {
  fn text(self) -> Text { @key }
}

pub Name is FromText {
  misfit = "must be a name that isn't blank, and has no = or control characters"

  fn read(text: Str) -> Name? {
    key = unicode.name_key(text)
    if key.is_empty() or key.chars.any(c => c == '=' or c.is_unsafe_to_print()) { return none }
    Name { key }
  }
}

pub fn Name.join(names: [Name], separator: Str) -> Text {
  names.map(name => name.key).join(separator)
}

expect Name.read(" Final Test ") == Name { key: "final test" }
expect Name.read("RE\u{301}SINE") == Name.read("résine")

test "a name can't be blank, or break a line of the agenda" {
  expect Name.read(each("", " ", "a=b", "a\nb", "a\tb", "\u{1b}[0m")) is none
}

test "a name reads back as itself" (typed: Text) {
  if Name.read(typed) is some(name) { expect Name.read("{name}") == name }
}
