// What controllers and engineers do in a scene.
import server/scenarios { write_bytes }
import ./scenes { three_controllers }

// Sends a datagram, unless it's empty, and returns the next one that arrives, or "" if none does.
pub fn send(socket: Str, text: Str) -> Text {
  write_bytes(socket, text, 100ms).bytes().utf8_lossy()
}

pub fn receive(socket: Str) -> Text { send(socket, "") }

pub fn accept(socket: Str, text: Str) { expect send(socket, text).starts_with("ok ") }

// Returns the lines of the answer to a query, without their times.
pub fn ask(query: Str) -> List<Text> {
  send("engineer", query).lines().map(line => line.cut_text(" began=").0)
}

// Sends a datagram, and returns all that then arrive at any of the three controllers, each
// after its address.
pub fn exchange(sender: Str, text: Str) -> List<(Text, Text)> {
  var arrived: List<(Text, Text)> = [(sender, send(sender, text))]
  for socket in three_controllers.split(',') {
    loop {
      datagram = receive(socket)
      if datagram.is_empty() { break }
      arrived.push((socket, datagram))
    }
  }

  arrived
}

// Takes a fresh run through its first cycle, in which the timer and the lid latch.
pub fn wake_by_lid() {
  accept("power", "suspending power 1 1")
  accept("power", "suspended power 2 1")
  accept("timer", "pending timer 1")
  accept("lid", "pending lid 1")
  accept("power", "resumed power 3 1")
  for name in ["power", "lid", "timer"] {
    expect receive(name) == "verdict {name} cycle=1 wake=lid\n"
  }
}
