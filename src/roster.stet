// The controllers that the operator configured, in order of priority, and those that are retired.
import ./board { Source }

const max_controllers = 128
pub const max_retired = 128
const max_name_size = 32

// The retired controllers come after those on the board. They're here since the history names them.
pub type Roster { pub readonly names: List<Text>, pub readonly on_board_count: Size }
  where on_board_count <= max_controllers,
    on_board_count <= names.size <= on_board_count + max_retired
  // A name in a verdict stands for one controller.
  claim every at, name in @names { name != "unknown" and not @names[..at].has(name) }

// The options that take a list of names.
pub type ListOption = priority | retire

pub type ListError =
  | empty(ListOption)
  | bad_name(ListOption, Text)
  | repeated(ListOption, Text)
  | too_many
  | in_both(Text)

pub ListError is Shown {
  fn text(self) -> LogLine {
    match self {
      :empty(option) => "--{option.name} names no controller"
      :bad_name(:priority, name) => "{name} can't be a controller's name"
      :bad_name(:retire, name) => "--retire has {name}, which can't be a controller's name"
      :repeated(option, name) => "--{option.name} names {name} twice"
      :too_many => "--priority names more than {max_controllers} controllers"
      :in_both(name) => "{name} can't be in both --priority and --retire"
    }
  }
}

// A controller called "unknown" would make a verdict ambiguous.
fn is_name(name: Str) -> Bool {
  1 <= name.size <= max_name_size
    and name != "unknown"
    and name.bytes.all(byte => byte.is_letter() or byte.is_digit() or byte is '-' | '_')
}

// Reads a list such as "power,lid,timer", which can't have any of the names that are `taken`. A
// list to retire can be any length, since names that the run has never heard from have no effect.
fn parse_list(option: ListOption, list: Str, taken: [Text]) -> Set<Text> fails ListError {
  claim if succeeds {
    result.keys().size == list.parts(',').size
      and every at, name in list.parts(',') { result.keys()[at].bytes == name }
  }

  claim if succeeds { not result.has("unknown") }
  claim if succeeds and option is :priority { result.size <= max_controllers }

  if list.is_empty() { fail :empty(option) }
  var names = Set<Text>()
  for name in list.split(',') {
    if not is_name(name) { fail :bad_name(option, name) }
    if taken.has(name) { fail :in_both(name) }
    if not names.add(name) { fail :repeated(option, name) }
    if option is :priority and names.size > max_controllers { fail :too_many }
  }

  names
}

pub fn Roster.parse(list: Str) -> Roster fails ListError {
  // The priorities are the operator's, in the order given.
  claim if succeeds {
    result.names.size == list.parts(',').size
      and result.on_board_count == result.names.size
      and every at, name in list.parts(',') { result.names[at].bytes == name }
  }

  names = parse_list(:priority, list, taken: []).keys()
  Roster { names, on_board_count: names.size }
}

pub fn Roster.parse_retiring(self, list: Str) -> Set<Text> fails ListError {
  parse_list(:retire, list, taken: @priority())
}

// Returns the controller's source, or none if there's no room for it, or it can't have that name.
pub fn Roster.add_retired(edit self, name: Str) -> Source? {
  claim @on_board_count == old @on_board_count
  claim if result is some(source) {
    source == (old @names).size and @names == old @names + [name]
  } else {
    @names == old @names
  }

  if @retired().size == max_retired or not is_name(name) or @names.has(name) { return none }
  @names.push(name)
  Source(@names.size - 1)
}

pub fn Roster.is_on_board(self, source: Source) -> Bool { source < @on_board_count }

pub fn Roster.priority(self) -> [Text] { @names[..@on_board_count] }

pub fn Roster.retired(self) -> [Text] { @names[@on_board_count..] }

pub fn Roster.find(self, name: Str) -> Source? {
  claim (result is not none) == @names.has(name)
  claim if result is some(source) { source < @names.size and @names[source] == name }

  Source(try @names.find(name))
}

pub fn Roster.name(self, source: Source) -> Str { @names[source] }
