test "a signal reads back, and all signals are one size" (signal: Signal) {
  var bytes = signal_bytes(signal)
  expect bytes.size == 85
  expect read_signal(bytes) == signal
  expect read_signal(bytes[..84]) is none
  bytes[0] = 9
  expect read_signal(bytes) is none
}
