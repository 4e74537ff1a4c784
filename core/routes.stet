// The words that the rest of the package uses for who is talking, and over which addresses.

import addr { Endpoint }

pub type Side = technician | customer

pub fn Side.other(self) -> Side {
  match self {
    :technician => :customer
    :customer => :technician
  }
}

// One end's view of a path: its own socket, and the address that it sends to and hears from.
pub data Route { local: Endpoint, remote: Endpoint }

// Both ends' views of one path. Gateways rewrite addresses, so neither can be worked out from the
// other. `near` is the view of whoever holds or sends the pair.
pub data Pair { near: Route, far: Route }

// Returns the same pair as the other end sees it.
pub fn Pair.flipped(self) -> Pair { Pair { near: @far, far: @near } }

pub fn Pair.goes_through(self, relay: Endpoint?) -> Bool {
  relay is some(server) and (@near.remote == server or @far.remote == server)
}

pub fn is_same_family(a: Endpoint, b: Endpoint) -> Bool {
  (a.address is :v4(_)) == (b.address is :v4(_))
}
