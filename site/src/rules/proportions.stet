// The arithmetic of keeping ingredients in proportion. A recipe is a list of parts here, and every
// weight is a whole number of grams.

pub const max_part = 100_000

pub type Part = Int where 1 <= it <= max_part, "Enter 1 to 100,000 g."

// Shares a batch of `size` grams among the parts. What's lost in rounding one target down is
// carried to the next, so that no gram goes missing.
pub fn targets(parts: [Part], size: Size) -> List<Size> {
  require not parts.is_empty()
  claim result.size == parts.size
  claim result.sum() == size

  // Each target is less than a gram from its exact share.
  claim every i in 0..parts.size {
    (result[i] - 1) * parts.sum() < size * parts[i] < (result[i] + 1) * parts.sum()
  }

  whole: Int = parts.sum()
  var shares = List<Size>(), carry = 0
  for at, part in parts {
    invariant 0 <= carry < whole and shares.sum() * whole + carry == size * parts[..at].sum()
    invariant every i in 0..at {
      (shares[i] - 1) * whole < size * parts[i] < (shares[i] + 1) * whole
    }

    owed = size * part + carry
    shares.push(owed / whole)
    carry = owed % whole
  }

  shares
}

// A batch of this size can be reached by adding alone, since nothing that's been poured is more
// than its exact share.
pub spec fn is_reachable(parts: [Part], poured: [Size], size: Int) -> Bool {
  every i in 0..parts.size { poured[i] * parts.sum() <= size * parts[i] }
}

// Returns the smallest batch that has room for all that's been poured, in proportion.
pub fn smallest_size(parts: [Part], poured: [Size]) -> Size {
  require poured.size == parts.size
  claim is_reachable(parts, poured, result)
  claim every smaller in 0..result { not is_reachable(parts, poured, smaller) }

  whole: Int = parts.sum()
  var size: Size = 0
  for i, part in parts { size = max(size, (poured[i] * whole).ceil_div(part)) }

  size
}

// From a reachable size up, rounding never takes a target below what's been poured.
pub proof fn targets_cover(parts: [Part], poured: [Size], reachable: Size, size: Size) {
  require not parts.is_empty() and poured.size == parts.size
  require is_reachable(parts, poured, reachable)
  claim if size >= reachable and targets(parts, size) returns shares {
    every i in 0..parts.size { poured[i] <= shares[i] }
  }
}
