fn message(text: Str) -> Message { parse_message(Roster.parse("power,lid"), text) }

expect message("pending lid 0") == Message { source: 1, sequence: 0, event: :latched }
expect message(" clear\tpower  7\r\n") == Message { source: 0, sequence: 7, event: :cleared }
expect message("resumed lid 8 3").event == :notice(Notice { step: :resumed, cycle: 3 })
expect message("pending lid 18446744073709551615").sequence == u64.max_value()
expect message("pending radio 1") fails :unknown_controller
expect message(each("", "ok lid 1", "verdict lid cycle=1 wake=lid", "PENDING lid 1")) fails :foreign

test "a message has just its own fields, and its numbers are in range" {
  text = each(
    "pending",
    "pending lid",
    "pending lid 1 1",
    "pending lid -1",
    "pending lid 18446744073709551616",
    "suspending lid 1",
    "suspending lid 1 0",
    "suspending lid 1 9223372036854775808",
    "suspending lid 1 1 1",
  )
  expect message(text) fails :malformed
}

test "no datagram makes the parser panic" (step: Step, rest: List<u8>) {
  roster = Roster.parse("power,lid")
  _ = parse_message(roster, concat([each("", "pending ", "{step.name} lid "), rest])) catch _ {}
}

fn query(text: Str) -> Query { parse_query(Roster.parse("power,lid"), text) }

expect query("status\n") == :status
expect query("history") == :history(Search {})

expect query("history before=9 source=lid kind=abort")
  == :history(Search { kind: :abort, source: 1, before: 9 })

expect query("history source=radio") fails :unknown_controller
expect query(each("", "end", "cycle=1 phase=awake pending=", "pending lid 1")) fails :foreign

test "a filter that's mistyped or repeated isn't skipped" {
  filters = each("abort", "kind=", "kind=aborts", "from=1", "before=0", "kind=wake kind=abort")
  expect query("history {filters}") fails :malformed
  expect query("status {filters}") fails :malformed
}

test "a retired controller is unknown as a sender, but the history can be searched for it" {
  var roster = Roster.parse("power,lid")
  radio = roster.add_retired("radio")
  text = each("pending radio 1", "clear radio 1", "suspending radio 1 1")
  expect parse_message(roster, text) fails :unknown_controller
  expect parse_query(roster, "history source=radio") == :history(Search { source: radio })
}
