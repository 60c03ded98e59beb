test "a source is a place in the list" {
  roster = Roster.parse("power,lid-0,usb_A")
  expect roster.find("power") == 0 and roster.find("usb_A") == 2
  expect roster.find("lid") is none
  expect roster.name(1) == "lid-0"
}

expect Roster.parse("") fails :empty(:priority)
expect Roster.parse("lid,timer,lid") fails :repeated(:priority, "lid")
expect Roster.parse(each("lid,", "lid, timer", "a=b", "unknown", "é")) fails :bad_name(:priority, _)

test "a roster has up to 128 names of up to 32 bytes" {
  names = List.filled_by(129, i => i.zero_pad(32))
  expect Roster.parse(names[..128].join(",")).find(names[127]) == 127
  expect Roster.parse(names.join(",")) fails :too_many
  expect Roster.parse("a".repeat(33)) fails :bad_name(:priority, _)
}

test "up to 128 retired controllers follow those on the board" {
  names = List.filled_by(257, i => "c{i}")
  var roster = Roster.parse(names[..128].join(","))
  expect roster.add_retired(each("c0", "unknown", "")) is none
  for at in 128..256 { expect roster.add_retired(names[at]) == Source(at) }

  expect roster.add_retired(names[256]) is none
  expect roster.priority() == names[..128] and roster.retired() == names[128..256]
  expect roster.is_on_board(127) and not roster.is_on_board(128)
  expect roster.find("c255") == 255
}

test "a list to retire may have more names than can be retired" {
  names = List.filled_by(300, i => "c{i}")
  expect Roster.parse("lid").parse_retiring(names.join(",")) == Set.of(names)
}
