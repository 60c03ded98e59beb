// What controllers and engineers do in a scene.
import server/scenarios { write_bytes }

// Sends a datagram, unless it's empty, and returns the next one that arrives, or "" if none does.
pub fn send(socket: Str, text: Str) -> Text {
  write_bytes(socket, text, 100ms).bytes().utf8_lossy()
}

pub fn receive(socket: Str) -> Text { send(socket, "") }

pub fn accept(socket: Str, text: Str) { expect send(socket, text).starts_with("ok ") }

// Returns the lines of the answer to a query, without their times.
pub fn ask(query: Str) -> List<Text> {
  send("engineer", query).lines().map(line => line.cut_text(" began=").0)
}
