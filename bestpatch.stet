// Finds the connected set of nodes with the highest total score, in a graph where some scores are
// negative.

pub module

import ./network

pub type Network = network.Network
pub type NetworkError = network.NetworkError
