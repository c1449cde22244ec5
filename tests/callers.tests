// Code that callers wrote before there were costs or barriers, which has to go on compiling. The
// one exception is a pattern of Options or Patch, which needs `..` for the newer fields.

import bestpatch { Network, NetworkError, NoSuchNode, Options, Patch, find_patch, find_patches }

fn first_patch(network: Network, options: Options) -> Patch? fails NoSuchNode {
  Options { must_include, max_steps, .. } = options
  find_patch(network, Options { must_include, max_steps })
}

fn is_too_large(error: NetworkError) -> Bool {
  match error {
    :bad_edge(_) => false
    :scores_too_large | :too_many_nodes | :too_many_edges => true
  }
}

test "the calls with no limit need only the options, and have only the failures, that they had" {
  network = Network.new([1, 2], [(0, 1)])
  expect first_patch(network, Options {})?.score == 3
  expect (find_patches(network, 1, Options { must_include: 7 }).size catch e { e.node }) == 7
  expect not is_too_large(:bad_edge(0))
}
