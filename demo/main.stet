// Tries each of the recipes on a small input.
import ./recipes
import ./similar

const height = 16
const width = 56

// A ball that's lit from the top left. A character is about twice as tall as it's wide.
fn ball(at: Int) -> u8 {
  x = (F64(at % width) - F64(width) / 2.0 + 0.5) / F64(height)
  y = (F64(at / width) + 0.5) / F64(height) * 2.0 - 1.0
  if x * x + y * y >= 1.0 { return 0 }
  light = 0.7 * (1.0 - x * x - y * y).sqrt() - 0.45 * x - 0.45 * y
  u8((60.0 + 220.0 * light).to_int_clamped(40, 255))
}

fn main() {
  Console.print("From kitten to sitting takes {recipes.edit_distance("kitten", "sitting")} edits.")
  Console.print("They are {similar.alignment("kitten", "sitting", slack: 1)}.")
  score = recipes.local_alignment("TTGATTACAGG", "CCGATTACACC")
  Console.print("The best local alignment of TTGATTACAGG and CCGATTACACC scores {score}.")

  Console.print("\nThe cheapest way to each cell of a grid:")
  costs: List<F32> = [1.0, 3.0, 1.0, 9.0, 1.0, 5.0, 1.0, 2.0, 4.0, 2.0, 8.0, 1.0]
  for row in recipes.cheapest_paths(costs, 3, 4).chunks(4) { Console.print("{row}") }

  Console.print("\nA dithered ball:")
  for row in recipes.dither(List.filled_by(height * width, ball), height, width).chunks(width) {
    Console.print(
      row.map(brightness => if brightness >= 128 { "#" } else { " " }).join("").trim_end()
    )
  }
}
