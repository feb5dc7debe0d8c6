// Why bytes that are near some that are near the correct ones are near those too, in any order.

part of byte_leeways

proof fn reaches_add_up(
  a: List<u8>,
  b: List<u8>,
  c: List<u8>,
  wide: ByteLeeway,
  spare: u8,
  narrow: ByteLeeway,
) {
  require wide.any_order or not narrow.any_order
  require min(Int(spare) + narrow.reach, 255) <= wide.reach
  require can_match(a, b, wide.any_order, spare)
  claim if can_match(b, c, narrow.any_order, narrow.reach) {
    can_match(a, c, wide.any_order, wide.reach)
  }

  if wide.any_order and are_near(b, c, narrow.reach) { sorting_keeps_near(b, c, narrow.reach) }
}

proof fn sorting_keeps_near(a: List<u8>, b: List<u8>, reach: Int) {
  require a.size <= Size.max_items(), are_near(a, b, reach)
  claim are_near(a.sorted(), b.sorted(), reach)

  prove every at in 0..a.size {
    a.sorted()[at] <= Int(b.sorted()[at]) + reach and b.sorted()[at] <= Int(a.sorted()[at]) + reach
  } by {
    keeps_rank(a, b, a.sorted(), b.sorted(), reach, at)
    keeps_rank(b, a, b.sorted(), a.sorted(), reach, at)
  }
}

// More than `at` of b's bytes are at most its byte there, and so as many of a's are within reach.
proof fn keeps_rank(a: [u8], b: [u8], sorted_a: [u8], sorted_b: [u8], reach: Int, at: Int) {
  require are_near(a, b, reach), 0 <= at < a.size
  require sorted_a.size == a.size, sorted_b.size == b.size
  require is_permutation(sorted_a, a),
    is_permutation(sorted_b, b),
    sorted_a.is_sorted(),
    sorted_b.is_sorted()
  claim sorted_a[at] <= Int(sorted_b[at]) + reach

  limit = Int(sorted_b[at])
  rank_is_count(sorted_a, at, limit + reach)
  count_keeps_up(a, b, reach, limit)
}

proof fn rank_is_count(sorted: [u8], at: Int, limit: Int) {
  require sorted.is_sorted(), 0 <= at < sorted.size
  claim (sorted[at] <= limit) == (sorted.count(byte => byte <= limit) > at)
}

proof fn count_keeps_up(a: [u8], b: [u8], reach: Int, limit: Int) {
  require are_near(a, b, reach)
  claim a.count(byte => byte <= limit + reach) >= b.count(byte => byte <= limit)
  decreases a.size

  if not a.is_empty() {
    count_keeps_up(a[..a.size - 1], b[..b.size - 1], reach, limit)
  }
}
