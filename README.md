# noise_audit

A Stet package that looks for evidence that a noisy statistic reveals more than its differential privacy claim allows. It makes up pairs of datasets that differ by one record, adds any from your own data, searches for a range of outputs that tells a pair apart, and then counts that range on fresh runs. You get a lower bound on epsilon, with the datasets and the counts behind it.

**An audit can show that a claim is wrong. It can never show that one is right.**

## Using it
Add the package to your project with `stet add PATH/TO/THIS/FOLDER privacy/noise_audit`.

```stet
import privacy/noise_audit { Limits, Privacy, audit }
import random { Rng }

// Laplace noise of scale 50 is only half of what records up to 100 need for an epsilon of 1.
fn noisy_sum(records: [F64], edit rng: Rng) -> F64 {
  records.sum() + 50.0 * ((1.0 - rng.float()).ln() - (1.0 - rng.float()).ln())
}

fn main() -> u8 {
  var rng = random.new(2027)
  report = audit(noisy_sum, Privacy { epsilon: 1.0 }, Limits { low: 0.0, high: 100.0 }, edit rng)
  Console.print("{report}")
  if report.verdict is :violation { 1 } else { 0 }
}
```
```text
Violation: the confidence bound exceeds the claim.
Claimed:        epsilon = 1, delta = 0
Lower bound:    epsilon >= 1.971, with confidence 0.99
Event:          output >= 898.7648871029678
First dataset:  [0, 100 (9 times)]
                127,974 of 250,000 fresh runs gave the event
Second dataset: [0, 100 (8 times)]
                17,402 of 250,000 fresh runs gave the event
Tried:          120 pairs, with at least 2,083 runs on each dataset
```
That takes about a fifth of a second in an optimized build. demo/main.stet audits a faulty function and its repair. Build it with `stet build demo/main.stet -o tmp/demo`.

| `audit` takes | |
|-|-|
| Your function | A function or closure from a dataset and a generator to one number. NaN and the infinities count as outputs. If it fails, the audit stops with its failure. |
| `Privacy { epsilon, delta }` | The claim. `delta` is 0 unless you give it. |
| `Limits { low, high, whole_numbers }` | The values that a record may have. Set `whole_numbers: true` for counts or bits. |
| `edit rng` | Your random numbers. Each run gets its own stream, seeded from this, so a seed repeats an audit. |
| `Options { … }` | Optional, as below. A bad setting fails with a `SettingError` before any run. |

| Option | Default | |
|-|-|-|
| `neighbors` | `:add_or_remove` | Or `:replace`, if the dataset's size is public. |
| `confidence` | 0.99 | A function that keeps its claim is accused in at most 1% of audits. |
| `sizes` | `[1, 2, 10, 100]` | The sizes to try, of a pair's larger dataset. With `:add_or_remove`, size 1 gives your function an empty dataset. It may be empty if you give `datasets`. |
| `search_runs` | 2,000,000 | The most calls to spend on choosing a pair and a range. |
| `confirming_runs` | 250,000 | The fresh calls on each of the two chosen datasets. |
| `memory_limit` | 8,000,000,000 | An audit is refused if it might need more bytes than this. It counts 700 for each record of each size, and 32 for each search run. Each pair that `values` or `datasets` might add counts 400, and 16 for each record. |
| `values` | `[]` | More values to try as the record that differs. |
| `datasets` | `[]` | Your own datasets, to try against their neighbors. |

A `Report` has the `verdict` (`:violation` or `:no_violation_found`), `lower_bound`, `confidence`, `claimed`, `pair` (`first` and `second`), `event` (`:range(low, high)` or `:not_a_number`) and `counts` (`runs`, `first_hits` and `second_hits`). Its `detection_limit` is the highest bound that so many runs could give, about 10.8 by default. `pairs_tried` counts the pairs that were searched, and `runs_each` the runs on each side of each in the search's first round. `source` is the position of your earliest dataset that gave the reported pair, or none.

**An audit that no function could fail is refused.** If the detection limit would be at most your epsilon, `audit` fails with `SettingError.too_few_confirming_runs`, which holds the fewest `confirming_runs` that would be accepted, and the detection limit of those that you asked for. An epsilon of 12 takes 862,330. If it would take more than 10^12, the error is `SettingError.too_large_to_test`. To measure a leak without the runs to judge your claim, claim an epsilon of 0, and read the report's `lower_bound`.

## Your own values and datasets
By default, the record that differs is only ever at a limit or halfway. So this count, which has no noise at all, gets a bound of 0. Give the audit an age that it counts, and it's caught.

```stet
import privacy/noise_audit { Limits, Options, Privacy, audit }
import random { Rng }

fn young_adults(ages: [F64], edit _rng: Rng) -> F64 { F64(ages.count(age => 18.0 <= age <= 25.0)) }

fn main() {
  var rng = random.new(2027)
  limits = Limits { low: 0.0, high: 100.0, whole_numbers: true }
  options = Options { values: [20.0] }
  Console.print("{audit(young_adults, Privacy { epsilon: 1.0 }, limits, edit rng, options)}")
}
```
```text
Violation: the confidence bound exceeds the claim.
Claimed:        epsilon = 1, delta = 0
Lower bound:    epsilon >= 10.761, with confidence 0.99
Event:          output <= 0
First dataset:  []
                250,000 of 250,000 fresh runs gave the event
Second dataset: [20]
                0 of 250,000 fresh runs gave the event
Tried:          163 pairs, with at least 1,533 runs on each dataset
```
The *trial values* are your `values`, the two limits and the value halfway. In the made-up pairs, the record that differs is each of them in turn, or with `:replace`, each two of them.

Each of your `datasets` is paired with its neighbors. With `:add_or_remove`, a neighbor has one record removed, or a trial value added at the start or the end. With `:replace`, it has one record replaced by a different trial value. Up to 100 records, every position is used. Above that, 100 are, spread evenly from the lowest record to the highest. A pair that comes up twice is tried once. The report's text names such a pair, as in `datasets[0]` and `datasets[0] without 20 at position 1`, and its `pair` holds both datasets whole.

A value or a record that your limits don't allow is refused with `SettingError.bad_value(at)` or `bad_record(dataset, at)`, and an empty dataset with `:replace` gets `empty_dataset(dataset)`. Positions count from 0. Too many values or too long a dataset gets `too_much_memory(bytes, filled)`. Its text names those of `sizes`, `values` and `datasets` that aren't empty, and `filled` has a Bool for each.

These options can still miss a leak:
- **At a value that you didn't list.** The ages 17 and 26 wouldn't catch the count above.
- **That depends on the other records.** `values` only changes the record that differs. A leak that takes five people aged 20, or a percentile at its edge, needs a dataset that's one record from showing it.
- **At a position that isn't used.** A record is only added at an end, and a long dataset's one odd record may be passed over.
- **Among too many pairs.** They all share `search_runs`, so a faint leak can drop out in the first round. If `runs_each` is small, raise `search_runs`. With `:replace`, the pairs grow with the square of the values.

## Rechecking a report
`recheck` tries a function on the very pair and range of a report, with no search. Here the sum from the first example is caught, repaired and rechecked.

```stet
import privacy/noise_audit { Limits, Privacy, audit, recheck }
import random { Rng }

fn laplace(edit rng: Rng) -> F64 { (1.0 - rng.float()).ln() - (1.0 - rng.float()).ln() }
fn noisy_sum(records: [F64], edit rng: Rng) -> F64 { records.sum() + 50.0 * laplace(edit rng) }
fn repaired_sum(records: [F64], edit rng: Rng) -> F64 { records.sum() + 100.0 * laplace(edit rng) }

fn main() {
  var rng = random.new(2027)
  caught = audit(noisy_sum, Privacy { epsilon: 1.0 }, Limits { low: 0.0, high: 100.0 }, edit rng)
  Console.print("{recheck(repaired_sum, caught, edit rng)}")
}
```
```text
No violation found. This is not proof that the claim holds.
Claimed:        epsilon = 1, delta = 0
Lower bound:    epsilon >= 0.985, with confidence 0.99
Event:          output >= 898.7648871029678
First dataset:  [0, 100 (9 times)]
                126,292 of 250,000 fresh runs gave the event
Second dataset: [0, 100 (8 times)]
                46,404 of 250,000 fresh runs gave the event
Tried:          1 pair, with at least 250,000 runs on each dataset
```
**Finding nothing there speaks only for that pair and that range,** with the pair in that order. A repair may have just moved the leak, so audit it in full too.

**A report can't be saved.** You can print it, but you can't write it out and read it back, so only the program that made it can recheck it. To recheck a repair on another day, keep the faulty function, and audit it again with the same seed and settings, as the example does. With the same version of this package, that gives the same report.

A recheck calls the function as many times on each dataset as the report's confirming runs. When a bound lands just under your claim, ask for more, as in `recheck(repaired_sum, caught, edit rng, 4_000_000)`. That many would catch a scale of 98, with a bound of 1.016. A number under 1, or too small to refute the claim, gets the `SettingError` that an audit gives for that many `confirming_runs`.

Any report can be rechecked, including a recheck's. The new one has the same `claimed`, `confidence`, `pair`, `event` and `source`. Its counts, bound, detection limit and verdict come from its own runs alone. `pairs_tried` is 1, and `runs_each` is the number of runs. A recheck takes one number from your generator, so a seed repeats it. Even with the audit's seed, it doesn't repeat the runs that chose the range.

## Reading the result
The bound is `ln((p - delta) / q)`, or 0 if that's less. Here p is a lower limit on the event's chance on the first dataset, and q is an upper limit on its chance on the second. Both are exact (Clopper-Pearson), and each takes half of the risk.

- **The calls have to be independent.** A function that caches answers or uses up a budget needs a new instance for each call.
- **The confidence is for one audit or recheck.** Trying seeds, or rechecking, until one gives a violation will accuse a sound function in the end. To make 20 audits with a 1% risk in all, give each a confidence of 0.9995.
- **It can miss leaks:** those too rare for the runs, those that need a dataset that it doesn't try, and those that no single range shows, such as a pattern in a float's last bits. With too few runs, it can even miss an exact answer. The next section gives the limits.
- **The bound can be well short of the truth,** so a small excess can go unseen. For a vote whose true epsilon is 1, it's typically 0.8, where a range chosen by hand gives 0.9. So a vote that claims 1 and leaks 1.2 was caught in 6 audits of 20, and in all 20 with ten times the `search_runs`.

## The search's limits
The search goes in rounds. The first runs each dataset of each pair `runs_each` times, and only the best quarter of the pairs go on to the next.

**A rare leak has to show in the first round.** Expect the search to find one whose chance is at least 20 / `runs_each`, which is about 1 call in 100 by default. That was measured on noisy sums with claims up to 2. A claim of 3 took twice that chance, and a claim of 4 five times. A rarer leak is only found by luck, even if the confirming runs could show it.

For example, take a sum that keeps its claim of 1, except that on datasets of one record it gives -1,000,000 once in 1,000 calls. The confirming runs can show a bound of about 3.6, but the first round sees that output only twice or so on each such dataset. There are two remedies, and both raise `runs_each`: give more `search_runs`, or try fewer pairs.

| Options | `runs_each` | Audits of 20 that caught it |
|-|-|-|
| The defaults | 2,083 | 5 |
| `search_runs: 20_000_000`, which is ten times the default | 20,833 | 20 |
| `sizes: [1]` | 333,333 | 20 |

**Too few runs can't tell no noise from a little.** If noise changes one output in N, a pair looks exact until it has had about N runs. For a count with just enough noise, N is about e^epsilon / 2, which is 4,000 at an epsilon of 9. So with a large claim or few `search_runs`, sound pairs tie with those that really give an exact answer.

A tie's places are drawn at random, with your pairs and the made-up ones taking turns, and likewise each of your datasets and each size. So the order of `sizes` and `datasets` doesn't change the chance that a leak is found, though it can change one seed's report. But a leak can lose the draw. Here is that count at an epsilon of 9, with the default sizes, and how many audits of 100 caught it:

| `search_runs` | `runs_each` | Exact from 50 records up | Exact only on 9 or 10 records that are all 0 |
|-|-|-|-|
| 8,000,000 | 8,333 | 100 | 100 |
| 2,000,000 | 2,083 | 100 | 48 |
| 800,000 | 833 | 100 | 18 |
| 200,000 | 208 | 69 | 9 |
| 20,000 | 20 | 26 | 0 |

To expect an exact answer to be found even on a single pair, raise `search_runs` until `runs_each` is about 2N. One that shows on all the pairs of a size or a dataset takes about a tenth of that, or more if you list dozens of them.

As long as the search has seen no noise at all, a tie's first place goes to a pair of yours if there is one, and then to the fewest records. So a function with no noise anywhere gets one of your pairs in its report, if one shows the leak. A function whose noise is too rare for the whole search to see is treated the same way.

## What's proved, and what's tested
A *run* is one call of your function. The proofs hold for any settings, any report and any function, including one that fails or keeps state.

Proved of an audit:
- **The pairs are fair.** The datasets of every pair differ by exactly one record, under the definition that you chose. Your function only gets those datasets, whole, and never a record outside your limits.
- **Your datasets aren't altered.** A pair from a dataset of yours has it on one side, bit for bit. If a report has a `source`, that dataset is in its pair.
- **The search uses your settings.** It aims at your delta, confidence and `confirming_runs`. If it finishes, it has kept to `search_runs`, and run both datasets of all `pairs_tried` pairs at least `runs_each` times.
- **No search run is counted in the report.** The search ends first. Then only the pair and the event that it chose are confirmed, once, with `confirming_runs` new runs on each dataset.
- **Bad settings are refused before any run,** including a value or a record that your limits don't allow. With good settings, an audit fails only if your function does.
- **A claim is only called too large to test** if 10^12 confirming runs would be refused too.

Proved of a recheck:
- **It tries only the report's pair and range.** Your function gets just those two datasets, bit for bit. A finished recheck has made exactly the runs that you asked for on each.
- **The new report keeps the claim, confidence, pair, event and source.** It says that it tried 1 pair, with that many runs.
- **It never reuses a search's random streams,** even with the audit's seed.
- **Too few runs to refute the claim are refused** before any run, and your generator is left alone. With enough, a recheck fails only if your function does.

Proved of both:
- **The counts are true.** They say how many of the confirming runs on each dataset gave the report's event. Every output that's counted, or collected for the search, is just what your function gave.
- **The bound comes from those counts,** with your delta and confidence.
- **The verdict is a violation exactly when the bound exceeds your epsilon.** The report's text then begins "Violation:". Otherwise it begins "No violation found. This is not proof that the claim holds."
- **A report's detection limit is above your epsilon.** That limit is the bound for an event that every run gave on one dataset, and none on the other.
- **The confirming runs that a refusal names are accepted,** and one fewer isn't.
- **Each run has its own stream of random numbers.** The streams' seed is the next number from your generator, and no other number is taken.

Where those proofs stop:
- They don't rule out a panic, or running out of time or memory. Indexes and arithmetic that the compiler didn't prove safe are checked at run time.
- They say what the bound is computed from, but not that its arithmetic is right, nor that the search picks well.
- They don't say that every size, value and dataset that you give ends up in a pair.
- They trust the code's own figures for the fewest `search_runs` and the memory that an audit needs. The memory was only measured by hand.
- They assume Stet's `random` package. That its streams act as independent ones is neither proved nor tested here, beyond the checks below.

Only tested:
- **That the bound has the confidence that it states.** It's compared with 60-digit values, for counts up to the largest Int. Its error rate is added up over every outcome of 30 runs for a grid of chances. False alarms are counted over 4,000 distinct audits, where at most 3.5% were seen and 20% is allowed.
- **That the bound is finite, never negative, and 0 unless the first dataset had more hits.** Generated counts try this, but can run out of steps once hits and misses are both in the millions. Those are the runs that `stet test --thorough` says ended early. test/large_counts.stet tries a fixed set of such counts instead.
- **That the search judges each pair by that pair's own outputs, unchanged, and that no two calls get the same random numbers.** The tests try extreme outputs and datasets of up to 1,025 records, and test/full_size.stet watches all of a default audit's calls.
- **That a refused audit leaves your generator alone.** It's only proved to take at most one number.
- **That no smaller number of runs than a refusal names would do.** That's so if the detection limit never falls as the runs grow, which test/fewest_runs.stet tries up to 10^12.
- **That the search finds leaks,** on the 15 mechanisms that it was tuned on and 13 that it wasn't. Nine of the 13 get 90% of the bound that a range chosen by hand would. The other four have targets of 70% to 85%, and test/held_out_mechanisms.stet says why. The scripts try three seeds, and slow/many_seeds.sh tries 100. In those 2,800 audits, no bound was above the truth, and two were under their target. test/faint_leaks.stet tries a leak that's too faint for the search's first round, slow/rare_leaks.stet measures the rare one above, and test/large_datasets.stet tries sums of 1,000 records.
- **That a function with no noise anywhere gets the detection limit,** if any pair shows its leak, however few the search runs. So some function really does fail each audit that's accepted. Also that at any confidence a rare leak doesn't hide a common one.
- **That the order of your sizes and datasets doesn't change the chance of finding a leak,** that your pairs don't shut out the made-up ones, and that a function with no noise gets a pair of yours. tests/order.tests draws the lists and their order, and test/exact_answers.stet audits counts that are exact on only some datasets.
- **That all of your pairs are listed, that none is listed twice, and that `source` is the earliest.** Short datasets are compared with a slow model, and the positions in long ones with their ranks. test/own_inputs.stet has four noisy audits that need your values or datasets, and test/many_values.stet has up to 100,000 values.
- **That a recheck gets the same error as an audit, stops at your function's first failure, and names your datasets as the audit did.** test/rechecks.stet also rechecks the sum above, and counts false alarms over 2,000 rechecks that reuse their audit's seed, where 1.3% were seen and 20% is allowed.
- **The rest:** which datasets are made up, the defaults, that too much memory is refused before any pair is built, which error a bad setting gets, the errors' text, and the report's text after its opening words.
