// The homes that the tests call between.

import addr { Endpoint }
import ../gateway { Behavior, Filter }
import ../holepunch { Setup }
import ../network { Scenario }

pub const scattered = Behavior { mapping: :random }
pub const sequential = Behavior { mapping: :sequential(1) }

// No direct path can be found between these.
pub const hopeless = Scenario { technician: scattered, customer: scattered }

pub type Ports = stable | next | every_third_down | scattered

// A home to generate, with a gateway of any kind.
pub data Home { ports: Ports, filter: Filter }

pub fn Home.behavior(self) -> Behavior {
  Behavior {
    mapping: match @ports {
      :stable => :stable
      :next => :sequential(1)
      :every_third_down => :sequential(-3)
      :scattered => :random
    },
    filter: @filter,
  }
}

// A stride of 0 stands for a stable port.
pub type Stride = i16 where -64 <= it <= 64

// A home to generate, with any gateway whose ports can be predicted.
pub data PredictableHome { stride: Stride, filter: Filter }

pub fn PredictableHome.behavior(self) -> Behavior {
  Behavior { mapping: if @stride == 0 { :stable } else { :sequential(@stride) }, filter: @filter }
}

// Gives an end this many sockets, all on its first address.
pub fn bind_sockets(edit setup: Setup, count: Size) {
  first = setup.sockets[0]
  setup.sockets = List.filled_by(count, i => Endpoint { ..first, port: u16(5000 + i) })
}
