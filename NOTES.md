# Notes

## Open questions about the spec
None.

## Rules that must always hold
1. The two datasets that my function is tried on differ by exactly one record, under the definition that I chose, and have no record outside my limits, whatever I supply.
2. Every pair from a dataset of mine has that dataset on one side, exactly as I gave it.
3. A run that helped to choose the output range is never counted to confirm it, even by a recheck that's given the audit's seed.
4. A report says what really happened, whatever a dataset's size or an output. Its bound came from its own datasets, range and counts, and every pair that it counts was run at least as often as it says.
5. I'm told of a violation only if the confidence bound exceeds my claim, and finding none is never called proof.
6. The bound is above my function's true leakage no more often than the confidence allows.
7. If I get a report, some function could have failed that audit or recheck. If a refusal names a number of confirming runs, that many are accepted, and one fewer isn't.
8. A seed repeats an audit or a recheck. Each takes one number from my generator, so the next one doesn't repeat its runs. It takes none if a setting is refused.
9. A recheck tries exactly the report's two datasets and its range, and keeps its claim, confidence, pair, event and source. The counts, bound, detection limit and verdict come from its own runs alone.
10. The order of my sizes and datasets doesn't change the chance that a leak is found, and my own pairs don't shut out the made-up ones. But a function with no noise anywhere gets one of my pairs in its report, if one shows the leak.
11. A refusal for memory names every list that I filled, and none that's empty.

## Other rules that a user would notice
- Outputs and records are compared as numbers, so 0 and -0 are the same, and all NaNs are one output. A whole-number record of 0 may be given as -0, if the low limit is negative.
- A dataset is a list. In a made-up pair, the record that differs is tried at its start and at its end, and the other records keep their order.
- A made-up pair's other records are all halfway, spread evenly, or split between the two limits. Up to 10 of them are split in every way. More are all low, all high, or half and half.
- The order of `values` makes no difference to a report. That of `sizes` or `datasets` can change the report for a given seed.
- In a tie, my pairs and the made-up ones take turns, as does each dataset and each size. Until the search has seen any noise, the first place goes to a pair of mine if there is one, and then to the fewest records.
- A function with no noise anywhere gets the detection limit if any pair shows its leak, however few the search runs.
- A pair that's both made up and from a dataset of mine counts as mine. If both of its datasets are mine, its source is the earliest that has the other as a neighbor.
- The memory check counts a pair each time that it might come up, since repeats are only found as the pairs are built. If `values` or `datasets` add pairs, it counts at least the search runs that all the pairs might need. Otherwise the `search_runs` that a refusal names may then be refused for memory.
- An audit is only refused as one that no function could fail if every other setting is good.
- 10^12 only limits the number of confirming runs that a refusal names. A caller who asks for more is accepted, if those could refute the claim.
- A recheck makes all its runs on the first dataset, and then those on the second. It isn't checked against `memory_limit`, since it keeps no outputs.
- A text rounds a bound or a detection limit down to three places, unless that would hide that a report's bound exceeds the claim.
- The report's text says "1 pair" and "1 run", and writes a position with no commas.
