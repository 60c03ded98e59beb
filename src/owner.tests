import addr
import ./board { Notice }

fn endpoint(source: Source) -> addr.Endpoint {
  addr.Endpoint { address: :v4(0x7f00_0001), port: 5000 + u16(source) }
}

test "a retired controller is sent no verdict" {
  var roster = Roster.parse("power,lid"), run = Run { phase: :asleep(Moment.epoch()) }
  expect roster.add_retired("radio") == 2
  for source in [Source(2), 1, 0] {
    run.add(:controller(source, Controller { last: 1, address: endpoint(source) }))
  }

  var owner = Owner.restore(roster, run)
  resume = Message { source: 0, sequence: 2, event: :notice(Notice { step: :resumed, cycle: 1 }) }
  expect owner.receive(:saved(endpoint(0)), resume).datagrams == [
    Datagram { to: :saved(endpoint(0)), text: "ok power 2 cycle=1 wake=unknown\n" },
    Datagram { to: :saved(endpoint(1)), text: "verdict lid cycle=1 wake=unknown\n" },
    Datagram { to: :saved(endpoint(0)), text: "verdict power cycle=1 wake=unknown\n" },
  ]
}
