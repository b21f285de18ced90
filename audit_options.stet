// The settings of an audit that have defaults.

import ./neighboring { Neighbors }

pub data Options {
  neighbors: Neighbors = :add_or_remove,
  // A function that keeps its claim is accused with a probability of at most 1 - confidence.
  confidence: F64 = 0.99,
  // The sizes of dataset to try. Each counts the records of a pair's larger dataset.
  sizes: List<Int> = [1, 2, 10, 100],
  // The most calls to spend, in all, on choosing a pair and an event.
  search_runs: Int = 2_000_000,
  // The calls on each of the chosen pair's two datasets that the bound comes from.
  confirming_runs: Int = 250_000,
  // An audit is refused if its datasets and its search might need more bytes than this.
  memory_limit: Int = 8_000_000_000,
  // The record that differs is tried as each of these, as well as at the limits and halfway.
  values: List<F64> = [],
  // Each of these is tried against its neighbors. If there are any, `sizes` may be empty.
  datasets: List<List<F64>> = [],
}
