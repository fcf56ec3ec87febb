// Huffman codes, in the canonical form that DEFLATE uses (RFC 1951, section 3.2.2).

const max_length = 15

pub type Length = Int where 0 <= it <= max_length

// The bit that's sent first is the lowest. A symbol that never occurs has a length of 0.
pub data Code { bits: Int = 0, length: Length = 0 }

// Returns a code for each symbol, given how often each occurs.
pub fn codes_for(counts: [Int]) -> List<Code> {
  require counts.size <= 1 << max_length, counts.count(count => count > 0) >= 2

  // If the tree is too deep, evening out the weights makes it shallower.
  var weights = copy counts
  loop {
    depths = leaf_depths(weights)
    if depths.all(depth => depth <= max_length) {
      return canonical_codes(depths.map(depth => Length(depth)))
    }

    for edit weight in weights { weight = weight.ceil_div(2) }
  }
}

// Builds Huffman's tree by joining the two lightest nodes until one is left.
fn leaf_depths(weights: [Int]) -> List<Int> {
  var parents: List<Int?> = List.filled(weights.size, none), roots = Heap<(Int, Int)>()
  for symbol, weight in weights {
    if weight > 0 { roots.push((weight, symbol), is_lighter) }
  }

  while roots.pop(is_lighter) is some((left_weight, left)) {
    (right_weight, right) = roots.pop(is_lighter) else break
    parents[left] = parents.size
    parents[right] = parents.size
    roots.push((left_weight + right_weight, parents.size), is_lighter)
    parents.push(none)
  }

  var depths = List.filled(parents.size, 0)
  for node in reverse 0..parents.size {
    if parents[node] is some(parent) { depths[node] = depths[parent] + 1 }
  }

  depths.truncate(weights.size)
  depths
}

fn is_lighter(a: (Int, Int), b: (Int, Int)) -> Bool { a < b }

pub fn canonical_codes(lengths: [Length]) -> List<Code> {
  var codes = List.filled(lengths.size, Code {}), next = 0
  for length in 1..=max_length {
    for symbol in 0..lengths.size {
      if lengths[symbol] != length { continue }
      codes[symbol] = Code { bits: reversed(next, length), length }
      next += 1
    }

    next *= 2
  }

  codes
}

fn reversed(bits: Int, length: Length) -> Int {
  var mirror = 0
  for at in 0..length { mirror = 2 * mirror + ((bits >> at) & 1) }
  mirror
}
