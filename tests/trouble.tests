// The faults that the tests generate, and how each is played.

import ../holepunch { Side }
import ./packets { is_from_server, kind_of }
import ./wire { Wire }

// A test draws each fault's length beside it, so that it can set its own limit on that.
pub type Fault =
  | wait
  | wait_briefly
  | restart(Side)
  | cut_off(Side)
  | sleep(Side)
  | lose_all_for(Side)
  | lose_offers_for(Side)
  | lose_acceptances
  | block_direct

// A restart takes no time, and the call isn't run during a cut, so later faults may overlap it.
pub fn suffer(edit wire: Wire, fault: Fault, seconds: u8) {
  length = 1s * seconds
  match fault {
    :wait => wire.run_for(length)
    :wait_briefly => wire.run_for(length / 1000)
    :restart(side) => wire.network.restart_gateway(side)
    :cut_off(side) => wire.network.cut_off(side, length)
    :sleep(side) => {
      wire.is_asleep[Int(side)] = true
      wire.run_for(length)
      wire.is_asleep[Int(side)] = false
    }
    :lose_all_for(side) => wire.run_with(length, got => got.side != side)
    :lose_offers_for(side) =>
      wire.run_with(length, got => got.side != side or kind_of(got.bytes) is not :offer)
    // A ping would stand in for an acceptance, so only the follower can commit.
    :lose_acceptances => wire.run_with(length, got => kind_of(got.bytes) is not :accept | :ping)
    :block_direct => wire.run_with(length, is_from_server)
  }
}

// Returns the first few faults that a test wants. A `where` on Fault would be shorter, but the
// generator then hardly ever draws some of the cases that it allows.
pub fn first_wanted<Length: Plain>(
  faults: [(Fault, Length)],
  count: Size,
  is_wanted: fn(Fault) -> Bool,
) -> List<(Fault, Length)> {
  wanted = faults.filter(((fault, _)) => is_wanted(fault))
  copy wanted.first_items(count)
}
