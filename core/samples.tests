// Short ways to write addresses and times in tests.

import addr { Endpoint }

pub fn at(text: Str) -> Endpoint {
  addr.parse_endpoint(text) else panic("a bad address in a test")
}

pub fn time(elapsed: Duration) -> MonotonicTime { MonotonicTime.distant_past() + elapsed }
