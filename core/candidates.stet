// Turns two offers into the direct routes that are worth testing.

import addr { Endpoint }
import ./offer { Offer, Role, max_sockets }
import ./routes { Route, is_same_family }

// Every two sockets and the public address, and then the widest sweep.
const max_fixed_routes = max_sockets * max_sockets + 1
pub const max_routes = max_fixed_routes + 3 * (255 + max_fixed_routes + 1)

// Returns the routes in order of priority: socket to socket, then the peer's public address, and
// then its predicted ports, nearest first. Both ends list them in the same order, so that the two
// gateways open for a pair at about the same time.
//
// `primary` is the socket that the mirrors saw. `drift` is how many ports other devices may take
// from a sequential gateway without spoiling the prediction.
pub fn direct_routes(
  role: Role,
  mine: Offer,
  theirs: Offer,
  primary: Endpoint,
  drift: u8,
) -> List<Route> {
  claim result.size <= max_routes

  var routes = socket_routes(role, mine.sockets, theirs.sockets)
  public = theirs.public else return routes
  if not is_same_family(primary, public.endpoint) { return routes }
  routes.push_unique(Route { local: primary, remote: public.endpoint })
  if public.stride == 0 { return routes }

  // The peer's probes of the routes so far use up its ports, just as other devices do. It has at
  // most one such route more than this end does.
  max_shift = u16(Int(drift) + routes.size + 1)
  (step, count) = sweep(role, mine.is_sequential(), max_shift)
  for n in 1..=count {
    routes.push(Route { local: primary, remote: public.ahead(u32(n * step)) })
  }

  routes
}

// If both gateways are sequential, returns the route to the peer's public address. The routes of
// the sweep differ from it only in the peer's port.
pub fn mutual_sweep(mine: Offer, theirs: Offer, primary: Endpoint) -> Route? {
  if not mine.is_sequential() or not theirs.is_sequential() { return none }
  Route { local: primary, remote: try theirs.public?.endpoint }
}

// Two ends that compare the sockets in this order test the same pair at the same position.
fn socket_routes(role: Role, mine: [Endpoint], theirs: [Endpoint]) -> List<Route> {
  claim result.size <= mine.size * theirs.size

  (choosers, followers) = if role is :chooser { (mine, theirs) } else { (theirs, mine) }
  var routes = List<Route>()
  for i, a in choosers {
    invariant routes.size <= i * followers.size

    for b in followers {
      route = if role is :chooser {
        Route { local: a, remote: b }
      } else {
        Route { local: b, remote: a }
      }

      if is_same_family(a, b) { routes.push(route) }
    }
  }

  routes
}

// Returns how many ports apart the predictions are, and how many to make.
//
// If only the peer's gateway is sequential, one of its next `max_shift` ports faces this end.
//
// If both are, each probe leaves from a new port, and two probes have to aim at each other. Say
// that the chooser's ports have shifted by c and the follower's by f. If both ends stepped by 1,
// they would miss by c + f forever. So the follower steps by 2. Its probe j leaves from f + j and
// aims at 2j, and the chooser's probe i leaves from c + i and aims at i. Those two meet when
// j = c + f and i = c + 2f.
fn sweep(role: Role, is_mutual: Bool, max_shift: u16) -> (Int, Int) {
  if not is_mutual { return (1, Int(max_shift)) }
  match role {
    :chooser => (1, 3 * Int(max_shift))
    :follower => (2, 2 * Int(max_shift))
  }
}
