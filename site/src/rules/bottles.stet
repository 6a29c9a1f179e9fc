import ./recipe { BottleSize }

// `remainder` is what's left for one last bottle once the others are full.
pub data Bottling { full: Size, remainder: Size }

pub fn Bottling.count(self) -> Size {
  if @remainder > 0 { @full + 1 } else { @full }
}

pub fn bottling(weight: Size, bottle_size: BottleSize) -> Bottling {
  claim result.full * bottle_size + result.remainder == weight and result.remainder < bottle_size

  // There's a bottle for all of the sauce, and none is left empty.
  claim (result.count() - 1) * bottle_size < weight <= result.count() * bottle_size

  Bottling { full: weight / bottle_size, remainder: weight % bottle_size }
}

expect bottling(22_000, 340) == Bottling { full: 64, remainder: 240 }
expect bottling(22_000, 340).count() == 65
expect bottling(17_000, 340).count() == 50
