// The controllers that the operator configured, in order of priority.
import ./board { Source }

const max_controllers = 128
const max_name_size = 32

pub type Roster { pub readonly names: List<Text> } where names.size <= max_controllers
  // A name in a verdict stands for one controller.
  claim every at, name in @names { name != "unknown" and not @names[..at].has(name) }

pub type RosterError = empty | too_many | bad_name(Text) | repeated(Text)

pub RosterError is Shown {
  fn text(self) -> LogLine {
    match self {
      :empty => "--priority names no controller"
      :too_many => "--priority names more than {max_controllers} controllers"
      :bad_name(name) => "{name} can't be a controller's name"
      :repeated(name) => "--priority names {name} twice"
    }
  }
}

// A controller called "unknown" would make a verdict ambiguous.
fn is_name(name: Str) -> Bool {
  1 <= name.size <= max_name_size
    and name != "unknown"
    and name.bytes.all(byte => byte.is_letter() or byte.is_digit() or byte is '-' | '_')
}

// Reads a list such as "power,lid,timer".
pub fn Roster.parse(list: Str) -> Roster fails RosterError {
  // The priorities are the operator's, in the order given.
  claim if succeeds {
    result.names.size == list.parts(',').size
      and every at, name in list.parts(',') { result.names[at].bytes == name }
  }

  if list.is_empty() { fail :empty }
  var names = List<Text>()
  for name in list.split(',') {
    if not is_name(name) { fail :bad_name(name) }
    if names.has(name) { fail :repeated(name) }
    if names.size == max_controllers { fail :too_many }
    names.push(name)
  }

  Roster { names }
}

pub fn Roster.find(self, name: Str) -> Source? {
  claim (result is not none) == @names.has(name)
  claim if result is some(source) { source < @names.size and @names[source] == name }

  Source(try @names.find(name))
}

pub fn Roster.name(self, source: Source) -> Str { @names[source] }
