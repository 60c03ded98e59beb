// The controllers that the operator configured, in order of priority, and those that are retired.
import ./board { Source }

const max_controllers = 128
pub const max_retired = 128
const max_name_size = 32

// The retired controllers come after those on the board. They're here since the history names them.
pub type Roster { pub readonly names: List<Text>, pub readonly on_board: Size }
  where on_board <= max_controllers, on_board <= names.size <= on_board + max_retired
  // A name in a verdict stands for one controller.
  claim every at, name in @names { name != "unknown" and not @names[..at].has(name) }

pub type RosterError = empty | too_many | bad_name(Text) | repeated(Text)

pub RosterError is Shown {
  fn text(self) -> LogLine {
    match self {
      :empty => "--priority names no controller"
      :too_many => "--priority names more than {max_controllers} controllers"
      :bad_name(name) => "{name} can't be a controller's name"
      :repeated(name) => "--priority names {name} twice"
    }
  }
}

pub type RetireError = nobody | not_a_name(Text) | named_twice(Text) | in_priority(Text)

pub RetireError is Shown {
  fn text(self) -> LogLine {
    match self {
      :nobody => "--retire names no controller"
      :not_a_name(name) => "--retire has {name}, which can't be a controller's name"
      :named_twice(name) => "--retire names {name} twice"
      :in_priority(name) => "{name} can't be in both --priority and --retire"
    }
  }
}

// A controller called "unknown" would make a verdict ambiguous.
fn is_name(name: Str) -> Bool {
  1 <= name.size <= max_name_size
    and name != "unknown"
    and name.bytes.all(byte => byte.is_letter() or byte.is_digit() or byte is '-' | '_')
}

// Reads a list such as "power,lid,timer".
pub fn Roster.parse(list: Str) -> Roster fails RosterError {
  // The priorities are the operator's, in the order given.
  claim if succeeds {
    result.names.size == list.parts(',').size
      and result.on_board == result.names.size
      and every at, name in list.parts(',') { result.names[at].bytes == name }
  }

  if list.is_empty() { fail :empty }
  var names = List<Text>()
  for name in list.split(',') {
    if not is_name(name) { fail :bad_name(name) }
    if names.has(name) { fail :repeated(name) }
    if names.size == max_controllers { fail :too_many }
    names.push(name)
  }

  Roster { names, on_board: names.size }
}

// Reads the list of controllers to retire. It can be any length, since names that the run has never
// heard from have no effect.
pub fn Roster.parse_retiring(self, list: Str) -> Set<Text> fails RetireError {
  if list.is_empty() { fail :nobody }
  var names = Set<Text>()
  for name in list.split(',') {
    if not is_name(name) { fail :not_a_name(name) }
    if @priority().has(name) { fail :in_priority(name) }
    if not names.add(name) { fail :named_twice(name) }
  }

  names
}

// Returns the controller's source, or none if there's no room for it, or it can't have that name.
pub fn Roster.add_retired(edit self, name: Str) -> Source? {
  claim @on_board == old @on_board
  claim if result is some(source) {
    source == (old @names).size and @names == old @names + [name]
  } else {
    @names == old @names
  }

  if @retired().size == max_retired or not is_name(name) or @names.has(name) { return none }
  @names.push(name)
  Source(@names.size - 1)
}

pub fn Roster.is_on_board(self, source: Source) -> Bool { source < @on_board }

pub fn Roster.priority(self) -> [Text] { @names[..@on_board] }

pub fn Roster.retired(self) -> [Text] { @names[@on_board..] }

pub fn Roster.find(self, name: Str) -> Source? {
  claim (result is not none) == @names.has(name)
  claim if result is some(source) { source < @names.size and @names[source] == name }

  Source(try @names.find(name))
}

pub fn Roster.name(self, source: Source) -> Str { @names[source] }
