// Finds where to prune an orchard. Each tree is a node, joined to the four beside it. Work on a
// sick tree pays, but each healthy one that the crew has to pass through costs a little.

import bestpatch { Network, Options, Patch, find_patches }

// A digit is what a sick tree gains. A dot is a healthy tree, and # is one in a bog.
const orchard: List<Text> = [
  "..............#.......",
  ".45...........#...78..",
  ".36..54.......#...6...",
  "......5.......#.......",
  "..............#.......",
  "...2..........#..4....",
  "..........3...#.......",
]

fn score_of(tree: u8) -> Int {
  match tree {
    '.' => -2
    '#' => -20
    else => Int(tree - '0')
  }
}

fn main() {
  width = orchard[0].size
  trees = orchard.join("")
  var edges = List<(Int, Int)>()
  for node in 0..trees.size {
    if node % width > 0 { edges.push((node - 1, node)) }
    if node >= width { edges.push((node - width, node)) }
  }

  network = Network.new(trees.bytes.map(score_of), edges)
  Console.print("The best three patches:")
  show(trees, width, find_patches(network, 3))

  Console.print("\nIf the crew has to start from the bottom right corner:")
  show(trees, width, find_patches(network, 2, Options { must_include: trees.size - 1 }))
}

// Prints the orchard, and beside it each patch under its own letter.
fn show(trees: Str, width: Size, patches: [Patch]) {
  var marks = List.filled(trees.size, u8('.'))
  for at, patch in patches {
    letter = 'A' + u8(at)
    for node in patch.nodes { marks[node] = letter }
    verdict = if patch.is_best() { "none is better" } else { "none beats {patch.upper_bound}" }
    Console.print("{Char(letter)} scores {patch.score}, and {verdict}")
  }

  for start in 0..trees.size by width {
    Console.print("{trees[start..start + width]}   {marks[start..start + width].utf8_lossy()}")
  }
}
