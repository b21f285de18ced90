# Reviews

## 2027-01-09, at c3a9c48
**No bug was found.**

### What was tried
All of it ran from a separate project that added the package with `stet add`.
- **README.md's three examples** print what it shows.
- **Known answers:** 1,500 audits and their rechecks, of random functions with eight outputs, including NaN and the infinities, at mixed deltas, confidences and runs. The bound was above the truth in 0 of 2,218 reports at confidence 0.99 or more, and in 61 of 782 at 0.5. 150 bounds matched a separate 30-digit calculation to 1e-8, and none was above it.
- **Own datasets:** 2,000 audits and rechecks with many ties, both zeros, up to 130 records and both kinds of neighbor. Each recheck ran just the report's two datasets, and the text's words rebuilt the pair whenever it had a source.
- **Edges:** the largest and smallest limits, confidences of 1e-300 and just under 1, a delta near 1, epsilons of 25 and 26, extreme sizes and runs, a dataset given twice, and a function that copies its generator. Each gave a sound report or a fitting refusal.
- **The largest inputs:** 250 million search runs (35 s, 8.0 GB), a size of 11 million, a dataset of 4 million records, 200,000 datasets, and 1,000 values with `:replace`. Memory kept to the estimate, give or take a few megabytes for the program itself.

### Gaps for the owner to decide
None breaks a rule. The audits here claim an epsilon of 1, with limits 0 to 100 and the default options, unless a line says otherwise.
1. **A report can't be saved.** `json.encode(report)` doesn't compile, and a caller can't build a report from its pair and event. So to recheck a repair, the faulty function has to stay in the program and be audited again. README.md doesn't say so.
2. **A rare leak at one size is usually missed, though the confirming runs would show it.** A sound noisy sum that gives -1,000,000 once in 1,000 calls, on datasets of one record only, was caught in 5 audits of 20, with bounds up to 3.7. With ten times the `search_runs`, all 20 caught it. README.md gives that advice for many pairs, but this happens with the default 120.
3. **A leak that no one range shows gets a bound of 0.** The size plus twice a rounded Laplace noise of scale 100,000 always reveals whether the size is odd. None of 20 audits caught it. Nor is a function caught that gives 0 for even sizes and -0 for odd ones. README.md and NOTES.md name these gaps.
4. **A leak with no noise gets a bound of 0 if no pair shows it.** That was so for the age count without `values`, for a leak that takes five people aged 20, and for the age count on 1,000 records whose one 20 is at a position that isn't used. README.md names all three.
5. **A lower confidence doesn't make the search bolder.** Take delta 0.01, confidence 0.5, 500,000 search runs, and an output with a chance of 0.0104 on one dataset and 0 on the other. The bound was 0.25, where that output would give about 4. README.md says that a bound can be well short, but its example is 0.8 against 0.9.
6. **A second recheck from the same seed is no new evidence.** Rechecking a recheck's report, each with a new generator seeded 7, gives an equal report, whose text still says "fresh runs". Only NOTES.md warns of this. With one generator, each recheck is another chance of a false alarm, as README.md says: a sound sum was accused in 1 of 3,000 rechecks of 20,000 runs.

### What README.md calls proved
"A refused audit leaves your generator alone" was listed as proved, but is only tested. In a copy where `audit` takes its seed before it checks the settings, all 114 claims were still proved, and only a test failed. The program itself keeps the rule, and for a recheck it is proved.
