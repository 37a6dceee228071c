// What a carrier charges for moving bytes over TCP. These figures are meant to be a little high.
must not panic

const packet_payload = 1_200  // Mobile and satellite links carry at least this much in a packet.
const packet_headers = 72     // IPv6, and TCP with timestamps

// Opening and closing a connection takes seven packets, and the first two have more TCP options.
pub const call_cost = 8 * packet_headers

// A reply has this long to arrive once it's paid for.
pub const delivery_time = 60s

// The cost of a message in either direction. Each of its packets is answered by an empty one.
pub fn cost(size: Size) -> Int {
  claim result >= size
  claim if size > 0 { result >= size + 2 * packet_headers }

  size + size.ceil_div(packet_payload) * 2 * packet_headers
}

expect [0, 1, 1_200, 1_201].map(size => cost(size)) == [0, 145, 1_344, 1_489]

// Limits how much room a number takes in a message.
pub proof fn has_few_digits(number: Int, digits: Int) {
  require 0 <= number < pow10(digits), digits >= 1
  claim signed_decimal(number).size <= digits

  if number >= 10 { has_few_digits(number / 10, digits - 1) }
}
