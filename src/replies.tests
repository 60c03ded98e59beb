test "a page of aborts with 256 sources fits in a datagram, and says where to go on" {
  name_size = each(3..33)
  var roster = Roster.parse(List.filled_by(128, at => at.zero_pad(name_size)).join(","))
  for at in 128..256 { _ = roster.add_retired(at.zero_pad(name_size)) }

  cycles = List.filled_by(10, at => Cycle {
    number: 10 - at,
    verdict: :abort(0),
    sources: List.filled_by(256, source => Source(source)),
    began: Moment.epoch(),
    ended: Moment.epoch(),
  })

  text = history_page(roster, Page { cycles, more_before: none })
  lines = text.lines()
  shown = lines.size - 1
  expect text.size <= 65_507
  expect shown == 10 or text.size + lines[shown - 1].size > 65_507
  expect lines[shown] == if shown == 10 { "end" } else { "more before={11 - shown}" }
}
