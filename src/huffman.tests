test "the example in RFC 1951, with each code's first bit lowest" {
  expect canonical_codes([3, 3, 3, 3, 3, 2, 4, 4]).map(code => code.bits)
    == [0b010, 0b110, 0b001, 0b101, 0b011, 0b00, 0b0111, 0b1111]
}

expect codes_for([8, 0, 1, 4, 2]).map(code => Int(code.length)) == [1, 0, 3, 2, 3]

// Decoders reject a code that leaves any pattern of bits unused.
fn expect_complete_code(counts: [Int]) {
  codes = codes_for(counts)
  expect codes.map(code => code.length > 0) == counts.map(count => count > 0)
  expect codes.filter(code => code.length > 0).sum(code => 1 << (15 - code.length)) == 1 << 15
}

test "any counts get a complete code" (counts: List<u16>) {
  expect_complete_code(counts.map(count => Int(count)) + [1, 1])
}

test "counts whose best tree is too deep get a complete code" {
  counts = List.filled_by(40, i => 1 << i)
  expect leaf_depths(counts).max() == 39
  expect_complete_code(counts)
}
