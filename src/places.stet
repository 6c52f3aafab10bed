// Limits how many connections one peer holds, so that it can't fill the listener and shut out the
// others. Its oldest gives way, since that may be dead, and a peer has to be able to reconnect.
must only panic explicitly

import logging
import net
import ./tokens { TokenHash }

const max_per_peer = 16

// Each connected peer's sockets, oldest first. A peer is known by its token, which a rename keeps.
pub type Sockets { by_peer: Map<TokenHash, List<net.ConnId>> = Map() }

pub shared port Places = Sockets { add, remove }

default Places = Sockets {}

// Returns the socket that has to give way to this one, if any.
fn Sockets.add(edit self, peer: TokenHash, socket: net.ConnId) -> net.ConnId? {
  edit sockets = @by_peer.get_or_insert(peer, [])
  sockets.push(socket)
  if sockets.size > max_per_peer { sockets.remove(0) } else { none }
}

fn Sockets.remove(edit self, peer: TokenHash, socket: net.ConnId) {
  edit sockets = @by_peer.get(peer) else return
  sockets.retain(other => other != socket)
  if sockets.is_empty() { @by_peer.swap_remove(peer) }
}

// A connection's place is given up when this is dropped, however its session ends.
pub unique type Place { peer: TokenHash, socket: net.ConnId } cleanup Places.remove(peer, socket)

pub fn Place.new(peer: TokenHash, socket: net.ConnId) -> Place {
  place = Place { peer, socket }
  if Places.add(peer, socket) is some(oldest) {
    logging.warn("too many connections, so the oldest is closed")
    Net.cancel_holder(oldest)
  }

  place
}
