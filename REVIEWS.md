# Reviews

## 2027-01-09, at c3a9c48
**No bug was found.**

### What was tried
All of it ran from a separate project that added the package with `stet add`.
- **README.md's three examples** print what it shows.
- **Known answers:** 1,500 audits and their rechecks, of random functions with eight outputs, including NaN and the infinities, at mixed deltas, confidences and runs. The bound was above the truth in 0 of 2,218 reports at confidence 0.99 or more, and in 61 of 782 at 0.5. 150 bounds matched a separate 30-digit calculation to 1e-8, and none was above it.
- **Own datasets:** 2,000 audits and rechecks with many ties, both zeros, up to 130 records and both kinds of neighbor. Each recheck ran just the report's two datasets, and the text's words rebuilt the pair whenever it had a source.
- **Edges:** the largest and smallest limits, confidences of 1e-300 and just under 1, a delta near 1, epsilons of 25 and 26, extreme sizes and runs, a dataset given twice, and a function that copies its generator. Each gave a sound report or a fitting refusal.
- **The largest inputs:** 250 million search runs (35 s, 8.0 GB), a size of 11 million, a dataset of 4 million records, 200,000 datasets, and 1,000 values with `:replace`. Memory kept to the estimate, give or take a few megabytes for the program itself.

### Gaps for the owner to decide
None breaks a rule. The audits here claim an epsilon of 1, with limits 0 to 100 and the default options, unless a line says otherwise.
1. **A report can't be saved.** `json.encode(report)` doesn't compile, and a caller can't build a report from its pair and event. So to recheck a repair, the faulty function has to stay in the program and be audited again. README.md doesn't say so.
2. **A rare leak at one size is usually missed, though the confirming runs would show it.** A sound noisy sum that gives -1,000,000 once in 1,000 calls, on datasets of one record only, was caught in 5 audits of 20, with bounds up to 3.7. With ten times the `search_runs`, all 20 caught it. README.md gives that advice for many pairs, but this happens with the default 120.
3. **A leak that no one range shows gets a bound of 0.** The size plus twice a rounded Laplace noise of scale 100,000 always reveals whether the size is odd. None of 20 audits caught it. Nor is a function caught that gives 0 for even sizes and -0 for odd ones. README.md and NOTES.md name these gaps.
4. **A leak with no noise gets a bound of 0 if no pair shows it.** That was so for the age count without `values`, for a leak that takes five people aged 20, and for the age count on 1,000 records whose one 20 is at a position that isn't used. README.md names all three.
5. **A lower confidence doesn't make the search bolder.** Take delta 0.01, confidence 0.5, 500,000 search runs, and an output with a chance of 0.0104 on one dataset and 0 on the other. The bound was 0.25, where that output would give about 4. README.md says that a bound can be well short, but its example is 0.8 against 0.9.
6. **A second recheck from the same seed is no new evidence.** Rechecking a recheck's report, each with a new generator seeded 7, gives an equal report, whose text still says "fresh runs". Only NOTES.md warns of this. With one generator, each recheck is another chance of a false alarm, as README.md says: a sound sum was accused in 1 of 3,000 rechecks of 20,000 runs.

### What README.md calls proved
"A refused audit leaves your generator alone" was listed as proved, but is only tested. In a copy where `audit` takes its seed before it checks the settings, all 114 claims were still proved, and only a test failed. The program itself keeps the rule, and for a recheck it is proved.

## 2027-01-09, at 24137da
**One bug was found.** This review looked at what the search misses, at ties and at order, which the one above mostly didn't.

### Bug: a leak with no noise is missed, unless its size or dataset is listed early
**Input.** This count has just enough noise for its claim, but gives the exact answer from 50 records up. The options are the defaults.

```stet
import privacy/noise_audit { Limits, Privacy, audit }
import random { Rng }

const epsilon = 9.0

fn geometric(edit rng: Rng) -> F64 { (-(1.0 - rng.float()).ln() / epsilon).floor() }

fn count(records: [F64], edit rng: Rng) -> F64 {
  if records.size >= 50 { return F64(records.size) }
  F64(records.size) + geometric(edit rng) - geometric(edit rng)
}

fn main() {
  var rng = random.new(2027)
  Console.print("{audit(count, Privacy { epsilon }, Limits { low: 0.0, high: 100.0 }, edit rng)}")
}
```
**The right answer** is a violation, with the detection limit of 10.761 as its bound. 33 of the 120 pairs have 99 and 100 records, and every single run tells those apart. README.md says that "a leak with no noise gets the detection limit, however few the search runs". Even if that only means a function with no noise anywhere, this is none of the misses that README.md warns of: the leak isn't rare or faint, its datasets are tried, and one range shows it.

**What it did.** It printed "No violation found", with a bound of 8.685, from a pair of 10 and 9 records. With the same sizes in the other order, `[100, 10, 2, 1]`, it gives the right answer. Over the seeds 0 to 99:

| `epsilon` | `search_runs` | Caught with the default `sizes` | Caught with them reversed |
|-|-|-|-|
| 9 | the default | 0 | 100 |
| 8.5 | the default | 6 | 100 |
| 8 | the default | 98 | 100 |
| 6 | 100,000 | 1 | 100 |
| 4 | 20,000 | 0 | 100 |
| 1 | 2,000 | 3 | 100 |
| 1 | 3,000 | 100 | 100 |

So it takes a large claim, or a small budget such as a slow function needs. At an epsilon of 9, ten times the default `search_runs` caught it in 20 audits of 20. It also shows in these ways:
- **By the order of `datasets`.** Take the same count, `sizes: []`, three datasets of 20 records (0 to 19, 1 to 20 and 2 to 21), and one of 60 (0 to 59). It was caught in 0 audits of 20, and in all 20 with that list reversed.
- **By giving more datasets.** A count like it, at an epsilon of 8, that's exact only for 0 or 1 records, was caught in 20 default audits of 20. With three `datasets` as well, each a rotation of the numbers 0 to 99, it was caught in none.

### What else was tried
All of it ran from separate projects that added the package with `stet add`.
- **The search against a known best range:** 1,000 random functions with 2 to 200 outputs, at mixed deltas. In the 606 whose best range gives a bound over 0.1, the median audit got 99.8% of that. Six got under half, all where the best was under 0.75.
- **Changing one argument:** negating the output, or scaling it and the limits by 1e-300 to 1e300, left the bound as it was. A sum with half its noise was caught in every audit at claims of 3, 5 and 8, and one with a quarter in every audit from 100 confirming runs up.
- **Time and memory with many pairs:** 3,000 sizes, one size a million times, 200,000 values, and all 65,536 datasets of 16 bits each took under 15 s. Those, and a single pair with 68 million search runs, kept to the memory estimate, give or take 10 MB.
- **In a caller's project:** a default audit and a recheck of 4,000,000 runs pass in `stet test` and `stet release`. Audits in `tasks.map` give the same bounds as in turn, and an audit works inside an audited function.

### Gaps for the owner to decide
1. **A refusal for memory can blame the wrong settings.** With `:replace`, `sizes: [1]` and the 1,600 values 1 to 1,600, it says "these sizes and search_runs might need 9110169916 bytes". It says the same with `search_runs: 1`, and never mentions `values`. With `memory_limit` raised and 30 million search runs, that audit took 0.35 GB. NOTES.md says that the estimate counts repeats.
2. **Some lists of values are slow.** That audit took 6 s with 1,600 random values, 13 s with the whole numbers, and 67 s with 1,600 powers of two, which no real user is likely to give.
