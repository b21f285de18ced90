# Notes

## Open questions about the spec
- **What is a record, and what is an output?** The spec speaks of "value limits" and "output ranges", so each is one number. A function with several outputs has to be reduced to one by its caller.
- **Which definitions of "one record" can be chosen?** The two usual ones: a record is added or removed (the default, as in the spec's second paragraph), or a record is replaced.
- **What is "the claimed bound"?** An epsilon, with a delta that is 0 unless it's given. The leakage that's reported is a lower bound on epsilon at that delta.
- **How small an excess should a default audit catch?** The spec sets no power. A vote that claims 1 and leaks 1.2 is caught in about a third of audits. Ten times the default `search_runs` caught it in 20 of 20, but costs that many more calls.
- **Should an audit that no function could fail be refused?** It's run, and gives `:no_violation_found`, with a warning in the report's text. A caller who only tests the verdict, as README.md's example does, never sees that. With the default runs, it's any epsilon from about 10.8.
- **Should a caller be able to give datasets or events?** The spec says that the package builds the datasets and searches ranges. So a leak that needs one particular record, or that shows only in an output's last bit or the sign of a zero, isn't found.
- **Is 8 GB the right default for `memory_limit`?** The spec gives no limit. Without one, a huge size or `search_runs` ends the caller's program.

## Rules that must always hold
1. The two datasets that my function is tried on differ by exactly one record, under the definition that I chose.
2. My function never gets a record outside the value limits that I gave.
3. A run that helped to choose the output range is never counted to confirm it.
4. I'm told of a violation only if the confidence bound exceeds my claim.
5. The bound is above my function's true leakage no more often than the confidence allows.
6. Finding no violation is never called proof.
7. The datasets, the range and the counts in a report are the ones that its bound came from.
8. An audit takes one number from my generator, so the next audit doesn't repeat its runs. It takes none if a setting is refused.
9. I'm warned whenever no function could have failed the audit.

## Other rules that a user would notice
- Outputs are compared as numbers, so 0 and -0 are one output, and so are all NaNs. A whole-number record of 0 may be given as -0, if the low limit is negative.
- A dataset is a list. The record that differs is tried at its start and at its end, and the other records keep their order.
- The record that differs is the low limit, the high limit or the value halfway between.
- The other records are all halfway, spread evenly, or split between the two limits. Up to 10 of them are split in every way. More are all low, all high, or half and half.
- With `:replace`, limits that allow only one value are refused, since no two datasets could differ.
- `search_runs` has to give each dataset one run in the search's first round. The error says how many that takes.
- The report's text rounds a bound down to three places, unless that would hide that it exceeds the claim.
