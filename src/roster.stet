// The controllers that the operator configured, in order of priority.
import ./board { Source }

const max_controllers = 128
const max_name_size = 32

pub type Roster { names: List<Text> } where names.size <= max_controllers

pub type RosterError = empty | too_many | bad_name(Text) | repeated(Text)

pub RosterError is Shown {
  fn text(self) -> LogLine {
    match self {
      :empty => "--priority names no controller"
      :too_many => "--priority names more than {max_controllers} controllers"
      :bad_name(name) => "{name} can't be a controller's name"
      :repeated(name) => "--priority names {name} twice"
    }
  }
}

// A controller called "unknown" would make a verdict ambiguous.
fn is_name(name: Str) -> Bool {
  1 <= name.size <= max_name_size
    and name != "unknown"
    and name.bytes.all(byte => byte.is_letter() or byte.is_digit() or byte is '-' | '_')
}

// Reads a list such as "power,lid,timer".
pub fn Roster.parse(list: Str) -> Roster fails RosterError {
  if list.is_empty() { fail :empty }
  var names = List<Text>()
  for name in list.split(',') {
    if not is_name(name) { fail :bad_name(name) }
    if names.has(name) { fail :repeated(name) }
    if names.size == max_controllers { fail :too_many }
    names.push(name)
  }

  Roster { names }
}

pub fn Roster.find(self, name: Str) -> Source? { Source(try @names.find(name)) }

pub fn Roster.name(self, source: Source) -> Str { @names[source] }
