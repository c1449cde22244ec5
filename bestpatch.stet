// Finds the connected set of nodes with the highest total score, in a graph where some scores are
// negative.

pub module

import ./network
import ./patch

pub type Network = network.Network
pub type NetworkError = network.NetworkError
pub type Patch = patch.Patch
