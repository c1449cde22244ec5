// Makes networks of the kinds that the package is meant for. A seed always gives the same one.

import bestpatch { Network }
import random

pub type Kind = hot_spots | noise | faint | sparse | hubs

pub fn make(kind: Kind, node_count: Size, seed: Int) -> Network {
  var rng = random.new(seed)
  match kind {
    :hot_spots => hot_spots(node_count.isqrt(), edit rng)
    :noise => noise(node_count.isqrt(), edit rng)
    :faint => faint(node_count.isqrt(), edit rng)
    :sparse => sparse(node_count, edit rng)
    :hubs => hubs(node_count, edit rng)
  }
}

// A map that's mostly losses, with ten round areas that lean toward gains.
fn hot_spots(side: Size, edit rng: random.Rng) -> Network {
  centers = List.filled_by(10, _ => (rng.below(side), rng.below(side)))
  radius = side / 20
  scores = List.filled_by(side * side, node => {
    is_hot =
      centers.any(((x, y)) => (node % side - x).pow(2) + (node / side - y).pow(2) <= radius.pow(2))
    rng.between(-100, 100) - if is_hot { 0 } else { 70 }
  })

  Network.new(scores, grid_edges(side))
}

// A map with gains all over, so that the best patch sprawls and has many near ties. This is hard.
fn noise(side: Size, edit rng: random.Rng) -> Network {
  Network.new(List.filled_by(side * side, _ => rng.between(-140, 70)), grid_edges(side))
}

// The same with deeper losses, so that the gains barely pay for the paths between them.
fn faint(side: Size, edit rng: random.Rng) -> Network {
  Network.new(List.filled_by(side * side, _ => rng.between(-300, 70)), grid_edges(side))
}

pub fn grid_edges(side: Size) -> List<(Int, Int)> {
  var edges = List<(Int, Int)>()
  for node in 0..side * side {
    if node % side > 0 { edges.push((node - 1, node)) }
    if node >= side { edges.push((node - side, node)) }
  }

  edges
}

// Random edges, four to a node on average.
fn sparse(size: Size, edit rng: random.Rng) -> Network {
  edges = List.filled_by(2 * size, _ => (rng.below(size), rng.below(size)))
  Network.new(rare_gains(size, edit rng), edges)
}

// Each new node joins four others, and prefers those that have many edges, as in a protein network.
fn hubs(size: Size, edit rng: random.Rng) -> Network {
  var edges: List<(Int, Int)> = [(0, 1)]
  for node in 2..size {
    for _ in 0..4 {
      (a, b) = edges[rng.below(edges.size)]
      edges.push((node, if rng.chance(0.5) { a } else { b }))
    }
  }

  Network.new(rare_gains(size, edit rng), edges)
}

fn rare_gains(size: Size, edit rng: random.Rng) -> List<Int> {
  List.filled_by(size, _ => if rng.chance(0.05) {
    rng.between(1, 1500)
  } else {
    -rng.between(100, 1000)
  })
}
