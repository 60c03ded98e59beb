// Where a datagram is sent.
import addr
import net

// A peer can't be saved, so after a restart a controller is reached at its peer's endpoint.
pub type Address = peer(net.Peer) | saved(addr.Endpoint)

pub fn Address.endpoint(self) -> addr.Endpoint {
  match self {
    :peer(peer) => peer.endpoint() else panic("the server has no Unix socket")
    :saved(endpoint) => endpoint
  }
}
