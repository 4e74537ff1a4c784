import ./samples { at }

test "an offer reads back" (offer: Offer) { expect read_offer(offer_bytes(offer)) == offer }

test "an offer with no sockets, too many, part of one or no keepalive is refused" {
  sockets = List.filled(max_sockets, at("192.168.1.2:5000"))
  var bytes = offer_bytes(Offer {
    ticket: 7,
    keepalive_ms: 1,
    waits: Waits { search_time: 1s, patience: 1s },
    peer_timeout: 1s,
    sockets,
    public: none,
  })

  expect read_offer(bytes) is not none
  expect read_offer(bytes[..sockets_offset]) is none
  expect read_offer(bytes[..bytes.size - 1]) is none
  expect read_offer(concat([bytes, endpoint_bytes(sockets[0])])) is none
  bytes[11] = 0
  expect read_offer(bytes) is none
}

test "an offer whose request for the relay is neither yes nor no is refused" (offer: Offer) {
  var bytes = offer_bytes(offer)
  bytes[request_offset] = each(2, 255)
  expect read_offer(bytes) is none
}

test settle_role {
  :customer, 2, 1   => :chooser
  :technician, 1, 2 => :follower
  :technician, 5, 5 => :chooser
  :customer, 5, 5   => :follower
}
