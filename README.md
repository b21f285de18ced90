# noise_audit

This Stet package looks for evidence that a noisy statistic reveals more than its differential privacy claim allows. You give it your function, your claim and the limits of a record. It makes up pairs of datasets that differ by one record, searches for a range of outputs that tells a pair apart, and then counts that range on fresh runs. A *run* is one call of your function. You get a lower bound on epsilon, with the datasets and the counts behind it.

**An audit can show that a claim is wrong. It can never show that one is right.**

## Running an audit
Add the package to your project with `stet add PATH/TO/THIS/FOLDER privacy/noise_audit`, and then run this program.

```stet
import privacy/noise_audit { Limits, Privacy, audit }
import random { Rng }

// Laplace noise of scale 50 is only half of what records up to 100 need for an epsilon of 1.
fn noisy_sum(records: [F64], edit rng: Rng) -> F64 {
  records.sum() + 50.0 * ((1.0 - rng.float()).ln() - (1.0 - rng.float()).ln())
}

fn main() -> u8 {
  var rng = random.new(2027)
  report = audit(noisy_sum, Privacy { epsilon: 1.0 }, Limits { low: 0.0, high: 100.0 }, edit rng)
  Console.print("{report}")
  if report.verdict is :violation { 1 } else { 0 }
}
```
```text
Violation: the confidence bound exceeds the claim.
Claimed:        epsilon = 1, delta = 0
Lower bound:    epsilon >= 1.971, with confidence 0.99
Event:          output >= 898.7648871029678
First dataset:  [0, 100 (9 times)]
                127,974 of 250,000 fresh runs gave the event
Second dataset: [0, 100 (8 times)]
                17,402 of 250,000 fresh runs gave the event
Tried:          120 pairs, with at least 2,083 runs on each dataset
```
It takes about a fifth of a second in an optimized build, and a seed repeats it. For another example, build the demo with `stet build demo/main.stet -o tmp/demo`.

Your function takes a dataset and a generator, and returns one number, which may be NaN or infinite. If it fails, the audit or recheck stops with its failure. **Its calls have to be independent,** so one that caches answers or uses up a budget needs a new instance for each call.

`Privacy` also has a `delta`, which is 0 by default. Set `whole_numbers: true` in `Limits` for counts or bits. You can pass `Options { … }` as a last argument.

| Option | Default | What it sets |
|-|-|-|
| `neighbors` | `:add_or_remove` | How a pair's datasets differ. Use `:replace` if the dataset's size is public. |
| `confidence` | 0.99 | A function that keeps its claim is then accused in at most 1% of audits. |
| `sizes` | `[1, 2, 10, 100]` | The sizes of a made-up pair's larger dataset. With `:add_or_remove`, size 1 gives your function an empty dataset. |
| `search_runs` | 2,000,000 | The most runs to spend on choosing a pair and a range. |
| `confirming_runs` | 250,000 | The fresh runs on each of the two chosen datasets. |
| `memory_limit` | 8,000,000,000 | The most bytes that an audit may be estimated to need. |
| `values` | `[]` | More values to try as the record that differs. |
| `datasets` | `[]` | Your own datasets, to try against their neighbors. |

## Reading a report
| Field | What it holds |
|-|-|
| `verdict` | `:violation` if the bound exceeds your epsilon, and otherwise `:no_violation_found`. |
| `lower_bound`, `confidence`, `claimed` | The bound on epsilon, its confidence and your claim. |
| `detection_limit` | The highest bound that so many runs could give, which is about 10.8 by default. |
| `pair` | The two datasets, as `first` and `second`. |
| `event` | The outputs that were counted, as `:range(low, high)` or `:not_a_number`. |
| `counts` | The confirming `runs` on each dataset, with their `first_hits` and `second_hits`. |
| `pairs_tried`, `runs_each` | The pairs that were searched, and the runs on each of their datasets in the first round. |
| `source` | The position of your earliest dataset that gave the pair, or none. |

The bound is `ln((p - delta) / q)`, or 0 if that's less. Here p is an exact (Clopper-Pearson) lower limit on the event's chance on the first dataset, and q is an upper limit on its chance on the second. Each takes half of the risk.

**The confidence is for one audit or recheck.** If you keep trying until one gives a violation, you'll accuse a sound function in the end. To make 20 audits with a 1% risk in all, give each a confidence of 0.9995.

## Your own values and datasets
The record that differs is tried as each of the *trial values*, which are the two limits, the value halfway and your `values`. So this count, which has no noise at all, gets a bound of 0 by default. Given an age that it counts, it's caught with a bound of 10.761.

```stet
import privacy/noise_audit { Limits, Options, Privacy, audit }
import random { Rng }

fn young_adults(ages: [F64], edit _rng: Rng) -> F64 { F64(ages.count(age => 18.0 <= age <= 25.0)) }

fn main() {
  var rng = random.new(2027)
  limits = Limits { low: 0.0, high: 100.0, whole_numbers: true }
  options = Options { values: [20.0] }
  Console.print("{audit(young_adults, Privacy { epsilon: 1.0 }, limits, edit rng, options)}")
}
```
Each of your `datasets` is paired with its neighbors. With `:add_or_remove`, a neighbor has one record removed, or a trial value added at the start or the end. With `:replace`, it has one record replaced by a different trial value. Up to 100 records, every position is used. Above that, 100 are, spread evenly from the lowest record to the highest. A pair that comes up twice is tried once. The report's text names such datasets, as in `datasets[0] without 20 at position 1`, and its `pair` holds them whole.

## Rechecking a report
`recheck` tries a function on the very pair and range of any report, with no search. Here the first example's sum is caught and then repaired. The recheck finds no violation, with a bound of 0.985.

```stet
import privacy/noise_audit { Limits, Privacy, audit, recheck }
import random { Rng }

fn laplace(edit rng: Rng) -> F64 { (1.0 - rng.float()).ln() - (1.0 - rng.float()).ln() }
fn noisy_sum(records: [F64], edit rng: Rng) -> F64 { records.sum() + 50.0 * laplace(edit rng) }
fn repaired_sum(records: [F64], edit rng: Rng) -> F64 { records.sum() + 100.0 * laplace(edit rng) }

fn main() {
  var rng = random.new(2027)
  caught = audit(noisy_sum, Privacy { epsilon: 1.0 }, Limits { low: 0.0, high: 100.0 }, edit rng)
  Console.print("{recheck(repaired_sum, caught, edit rng)}")
}
```
A recheck makes as many runs on each dataset as the report's `counts` has, unless you ask for a number, as in `recheck(repaired_sum, caught, edit rng, 4_000_000)`. Its report has a `pairs_tried` of 1, and that number as its `runs_each`. Two rechecks from the same seed get the same random numbers, even if one is of the other's report. So keep using one generator if you want new evidence.

**A report can't be saved,** so only the program that made it can recheck it. To recheck a repair on another day, keep the faulty function, and audit it again with the same seed and settings. With the same version of this package, that gives the same report.

## Errors
A bad setting fails with a `SettingError` before any run. A recheck's runs get the same errors as an audit's `confirming_runs`. Positions count from 0.

| Case | What's wrong, and what to do |
|-|-|
| `epsilon`, `delta`, `limits`, `confidence`, `confirming_runs` | That setting is out of range. The error's text gives the range. |
| `sizes` | A size is under 1, or both `sizes` and `datasets` are empty. |
| `bad_value(at)`, `bad_record(dataset, at)` | Your limits don't allow that value or record. |
| `empty_dataset(dataset)` | With `:replace`, that dataset has no record to replace. |
| `nothing_to_replace` | With `:replace`, the limits have to allow more than one value. |
| `too_much_memory(bytes, filled)` | The audit might need that many bytes. Raise `memory_limit`, or ask for less. `filled` says which of `sizes`, `values` and `datasets` aren't empty, and the text names those. |
| `too_few_search_runs(fewest)` | It takes that many `search_runs` to run every dataset once in the first round. |
| `too_few_confirming_runs(fewest, limit)` | No function could fail, since that detection limit isn't above your epsilon. Give at least `fewest` runs, which is 862,330 for an epsilon of 12. |
| `too_large_to_test` | No function could fail, even with 10^12 confirming runs. To measure the leak anyway, claim an epsilon of 0 and read `lower_bound`. |

The memory estimate counts 700 bytes for each record of each size, and 32 for each search run. Each pair that `values` or `datasets` might add counts 400, and 16 for each record.

## What an audit can miss
Some leaks are never tried.
- **A leak may need a certain value.** The ages 17 and 26 wouldn't catch the count above. List the values that your function treats specially in `values`.
- **It may depend on the other records,** as a percentile at its edge does. `values` only changes the record that differs, so add the size to `sizes`, or give a dataset that's one record from showing the leak.
- **It may be at a position that isn't used.** A record is only added at an end, and a long dataset's one odd record may be passed over. Give a dataset of at most 100 records that has the telling record in place.
- **It may not show in any one range,** as a pattern in a float's last bits doesn't. Audit a function that returns just that feature of the output.
- **A repair may have only moved it.** A recheck speaks for one pair, in one order, and one range. So audit a repair in full too.

Others take more runs. The search goes in rounds, and only the best quarter of the pairs go on from each. So a leak has to show in the first round's `runs_each` runs. **To raise `runs_each`, give more `search_runs` or try fewer pairs.** With `:replace`, the pairs grow with the square of the values.
- **A rare or faint leak can drop out.** Expect to find one whose chance is at least 20 / `runs_each`, which is about 1 call in 100 by default. That was measured for claims up to 2. A claim of 3 took twice that chance, and a claim of 4 five times. A sum that gives itself away once in 1,000 calls, on datasets of one record, was caught in 5 default audits of 20. It was caught in all 20 with ten times the `search_runs`, or with `sizes: [1]`.
- **An exact answer can lose a tie.** If noise changes one output in N, a sound pair looks exact until it has had about N runs. For a count with just enough noise, N is about e^epsilon / 2. Ties are drawn at random, so make `runs_each` about 2N to find a leak on a single pair. At an epsilon of 9, that takes 8,000,000 `search_runs`, and the default caught only 48 in 100. A leak on every pair of a size or a dataset takes about a tenth as many, or more if you list dozens of those.
- **The bound can be well short of the truth,** so a small excess can go unseen. A vote that claims 1 and leaks 1.2 was caught in 6 audits of 20, and in all 20 with ten times the `search_runs`. If a bound lands just under your claim, recheck it with more runs. A very rare leak also needs more `confirming_runs`.

## What's proved, and what's tested
These rules are proved for any settings and any function, even one that fails or keeps state.
- **The pairs are fair.** Your function only gets datasets from pairs that differ by exactly one record, and never a record outside your limits. A report's `source` is on one side of its pair, bit for bit.
- **The search keeps to your settings.** If it finishes, it has kept to `search_runs`, and run both datasets of all `pairs_tried` pairs at least `runs_each` times.
- **No search run is counted in a report.** The counts are the true counts of new runs, on the report's own pair and event.
- **Each run has its own stream of random numbers,** and a recheck never reuses a search's. An audit or a recheck takes one number from your generator, or none if it's refused.
- **The verdict is a violation exactly when the bound exceeds your epsilon,** and the bound comes from those counts. Otherwise the text begins by saying that this is not proof.
- **A recheck tries only the report's pair and event,** and keeps its claim, confidence and source.
- **Bad settings are refused before any run,** and good ones fail only if your function does. A report's detection limit is above your epsilon. The confirming runs that a refusal names are accepted, and one fewer isn't.

The proofs don't rule out a panic, or running out of time or memory. They trust the code's own figures for the memory and the fewest search runs, and the memory was only measured by hand. They also assume Stet's `random` package, and don't show that its streams act as independent ones.

The rest is only tested.
- **The bound's arithmetic and its confidence** are compared with 60-digit values, and false alarms are counted over thousands of audits and rechecks.
- **The search's power to find leaks** is tried on 15 mechanisms that it was tuned on and 13 that it wasn't. Tests also check that the order of your sizes and datasets doesn't change the chance of finding a leak.
- **Which pairs are tried** is tested, including that all of yours are, and that `source` is the earliest.
- **The defaults, which error a setting gets, and the rest of the texts** are tested by example, as is that no still smaller number of confirming runs would do.

To check all this, run `stet prove --thorough` and `stet test --thorough --scripts`. The longer checks in slow/ are run by hand.
