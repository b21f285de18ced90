# noise_audit

A Stet package that looks for evidence that a noisy statistic reveals more than its differential privacy claim allows. It makes up pairs of datasets that differ by one record, searches for a range of outputs that tells a pair apart, and then counts that range on fresh runs. You get a lower bound on epsilon, with the datasets and the counts behind it.

**An audit can show that a claim is wrong. It can never show that one is right.**

## Using it
Add the package to your project with `stet add PATH/TO/THIS/FOLDER privacy/noise_audit`.

```stet
import privacy/noise_audit { Limits, Privacy, audit }
import random { Rng }

// Laplace noise of scale 50 is only half of what records up to 100 need for an epsilon of 1.
fn noisy_sum(records: [F64], edit rng: Rng) -> F64 {
  records.sum() + 50.0 * ((1.0 - rng.float()).ln() - (1.0 - rng.float()).ln())
}

fn main() -> u8 {
  var rng = random.new(2027)
  report = audit(noisy_sum, Privacy { epsilon: 1.0 }, Limits { low: 0.0, high: 100.0 }, edit rng)
  Console.print("{report}")
  if report.verdict is :violation { 1 } else { 0 }
}
```
```text
Violation: the confidence bound exceeds the claim.
Claimed:        epsilon = 1, delta = 0
Lower bound:    epsilon >= 1.971, with confidence 0.99
Event:          output >= 498.7648871029678
First dataset:  [0 (5 times), 100 (5 times)]
                127,974 of 250,000 fresh runs gave the event
Second dataset: [0 (5 times), 100 (4 times)]
                17,402 of 250,000 fresh runs gave the event
```
That takes about a fifth of a second in an optimized build. demo/main.stet audits a faulty function and its repair. Build it with `stet build demo/main.stet -o tmp/demo`.

| `audit` takes | |
|-|-|
| Your function | A function or closure from a dataset and a generator to one number. NaN and the infinities count as outputs. If it fails, the audit stops with its failure. |
| `Privacy { epsilon, delta }` | The claim. `delta` is 0 unless you give it. |
| `Limits { low, high, whole_numbers }` | The values that a record may have. Set `whole_numbers: true` for counts or bits. |
| `edit rng` | Your random numbers. Each run gets its own stream, seeded from this, so a seed repeats an audit. |
| `Options { … }` | Optional, as below. A bad setting fails with a `SettingError` before any run. |

| Option | Default | |
|-|-|-|
| `neighbors` | `:add_or_remove` | Or `:replace`, if the dataset's size is public. |
| `confidence` | 0.99 | A function that keeps its claim is accused in at most 1% of audits. |
| `sizes` | `[1, 2, 10, 100]` | The sizes to try, of a pair's larger dataset. With `:add_or_remove`, size 1 gives your function an empty dataset. |
| `search_runs` | 2,000,000 | The most calls to spend on choosing a pair and a range. The search keeps up to about 32 bytes for each. |
| `confirming_runs` | 250,000 | The fresh calls on each of the two chosen datasets. |

A `Report` has the `verdict` (`:violation` or `:no_violation_found`), `lower_bound`, `confidence`, `claimed`, `pair` (`first` and `second`), `event` (`:range(low, high)` or `:not_a_number`) and `counts` (`runs`, `first_hits` and `second_hits`). Its `detection_limit` is the highest bound that so many runs could give, about 10.8 by default. If your claim is at least that, the audit can't refute it, and the report's text says so.

## Reading the result
The bound is `ln((p - delta) / q)`, or 0 if that's less. Here p is a lower limit on the event's chance on the first dataset, and q is an upper limit on its chance on the second. Both are exact (Clopper-Pearson), and each takes half of the risk.

- **The calls have to be independent.** A function that caches answers or uses up a budget needs a new instance for each call.
- **The confidence is for one audit.** Trying seeds until one gives a violation will accuse a sound function in the end. To make 20 audits with a 1% risk in all, give each a confidence of 0.9995.
- **It can miss leaks:** those too rare for the runs, those that need a dataset that it doesn't make up, and those that no single range shows, such as a pattern in a float's last bits.

## What's proved, and what's tested
Proved, whatever the settings are and whatever your function returns:
- Every pair that's searched or reported differs by exactly one record under the definition that you chose, and every dataset that's run keeps to your limits.
- No two runs of an audit have the same number, which picks a run's random stream. The search ends before confirming starts, and only the pair and the event that it chose are confirmed, once.
- The report's counts are of those confirming runs alone, on its own datasets and event. Its bound is computed from those counts, with your delta and confidence.
- The verdict is a violation exactly when the bound exceeds your epsilon. Otherwise the report's text begins "No violation found. This is not proof that the claim holds."

Only tested:
- That the bound has the confidence that it states. Its limits are compared with 60-digit values, its error rate is added up over every outcome of 30 runs for a grid of chances, and false alarms are counted over 3,000 audits.
- That runs with different numbers get different random numbers. Their streams are assumed to act as independent ones.
- That there are pairs to try, that the search finds leaks, on 15 mechanisms whose leakage is known, and that it keeps to its budget.
- That bad settings are refused and good ones aren't, the detection limit, and the rest of the report's text.

Indexes and arithmetic that the compiler didn't prove safe are checked at run time.
