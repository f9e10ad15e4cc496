import random
import ./plain

test edit_distance {
  "kitten", "sitting" => 3
  "", "abc"           => 3
  "abc", ""           => 3
  "", ""              => 0
  "flaw", "lawn"      => 2
}

test local_alignment {
  "xxabcdyy", "zabcdz"             => 8
  "abcdefghijkl", "abcdefxxghijkl" => 17
  "abc", "xyz"                     => 0
  "", "abc"                        => 0
}

// The larger shapes have several bands and tiles at the package's own tiling.
test "each recipe equals its plain loop" {
  (height, width) = each((1, 1), (1, 300), (300, 1), (16, 16), (97, 203), (1100, 70))
  var rng = random.new(7)
  pixels = List.filled_by(height * width, _ => u8(rng.below(256)))
  expect dither(pixels, height, width) == plain.dither(pixels, height, width)

  costs = pixels.map(pixel => F32(pixel) / 7.0)
  expect cheapest_paths(costs, height, width) == plain.cheapest_paths(costs, height, width)

  a = List.filled_by(height, _ => u8(rng.below(4)))
  b = List.filled_by(width, _ => u8(rng.below(4)))
  expect edit_distance(a, b) == plain.edit_distance(a, b)
  expect local_alignment(a, b) == plain.local_alignment(a, b)
}
