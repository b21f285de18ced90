// Audits a count that has just enough noise for its claim, but is exact on some datasets. The noise
// is so rare, or the search runs so few, that most pairs look exact in the search's first round.
import noise_audit { Limits, Options, Privacy, Report, audit }
import random
import ./helpers { confirm, geometric, whole_numbers }

const limits = Limits { low: 0.0, high: 100.0 }

// The datasets on which the count has no noise.
type Exact = from_fifty | up_to_one | nine_or_ten_zeros | nowhere

fn Exact.covers(self, records: [F64]) -> Bool {
  match self {
    :from_fifty => records.size >= 50
    :up_to_one => records.size <= 1
    :nine_or_ten_zeros => 9 <= records.size <= 10 and records.sum() == 0.0
    :nowhere => false
  }
}

// Returns the reports for the seeds 0 to 19.
fn audit_count(exact: Exact, epsilon: F64, options: Options) -> List<Report> {
  List.filled_by(20, seed => {
    var rng = random.new(seed), calls = 0
    report = audit(
      (records, edit noise) => {
        calls += 1
        if exact.covers(records) { return F64(records.size) }
        F64(records.size) + geometric(epsilon, edit noise) - geometric(epsilon, edit noise)
      },
      Privacy { epsilon },
      limits,
      edit rng,
      options,
    )

    confirm(
      calls - 2 * options.confirming_runs <= options.search_runs,
      "the search kept its budget",
    )
    report
  })
}

fn confirm_caught(name: Str, reports: [Report], is_right: fn(Report) -> Bool) {
  caught = reports.count(report => report.verdict is :violation and is_right(report))
  Console.print("{name}: caught in {caught} audits of {reports.size}")
  confirm(caught >= 18, "it was caught in at least 18")
}

fn has_highest_bound(report: Report) -> Bool { "{report}".contains("epsilon >= 10.761,") }

fn try_orders_of_sizes() {
  for sizes in [[1, 2, 10, 100], [100, 10, 2, 1], [1, 100, 2, 10]] {
    reports = audit_count(:from_fifty, 9.0, Options { sizes: copy sizes[..] })
    confirm_caught("sizes {sizes}", reports, report => {
      has_highest_bound(report) and pair_sizes(report) == [99, 100]
    })
  }
}

fn try_few_search_runs() {
  for (epsilon, search_runs) in [(6.0, 100_000), (4.0, 20_000), (1.0, 2_000)] {
    for sizes in [Options {}.sizes, Options {}.sizes.reversed()] {
      reports = audit_count(:from_fifty, epsilon, Options { sizes, search_runs })
      confirm_caught("sizes {sizes}, with {search_runs} search runs", reports, _ => true)
    }
  }
}

fn try_orders_of_datasets() {
  twelve = List.filled_by(11, from => whole_numbers(from, from + 19)) + [whole_numbers(0, 59)]
  for (datasets, source) in [(twelve, 11), (twelve.reversed(), 0)] {
    reports = audit_count(:from_fifty, 9.0, Options { sizes: [], datasets })
    confirm(reports.all(report => report.pairs_tried == 352), "352 pairs were tried")
    confirm_caught("the long dataset at {source}", reports, report => report.source == source)
  }
}

fn try_more_datasets() {
  confirm_caught("no datasets", audit_count(:up_to_one, 8.0, Options {}), _ => true)

  datasets = List.filled_by(3, from => whole_numbers(from, 99) + whole_numbers(0, from - 1))
  confirm_caught("three datasets", audit_count(:up_to_one, 8.0, Options { datasets }), _ => true)
}

// These are the fewest search runs that README.md says are enough.
fn try_readme_limits() {
  one_pair = audit_count(:nine_or_ten_zeros, 9.0, Options { search_runs: 8_000_000 })
  confirm_caught("one exact pair", one_pair, has_highest_bound)

  one_size = audit_count(:from_fifty, 9.0, Options { search_runs: 800_000 })
  confirm_caught("one exact size", one_size, has_highest_bound)
}

fn try_sound_count() {
  for (epsilon, options) in [(9.0, Options {}), (1.0, Options { search_runs: 2_000 })] {
    alarms = audit_count(:nowhere, epsilon, options).count(report => report.verdict is :violation)
    confirm(alarms <= 2, "a count that keeps a claim of {epsilon} is seldom accused")
  }
}

// Returns the reports for the seeds 0 to 19.
fn audit_exact_sum(options: Options) -> List<Report> {
  List.filled_by(20, seed => {
    var rng = random.new(seed)
    report =
      audit((records, edit _) => records.sum(), Privacy { epsilon: 1.0 }, limits, edit rng, options)
    confirm(has_highest_bound(report), "an exact sum gets the highest bound")
    report
  })
}

fn pair_sizes(report: Report) -> List<Int> {
  [report.pair.first.size, report.pair.second.size].sorted()
}

// A function with no noise is shown on one of my datasets if I gave any, and on the fewest records.
fn try_no_noise() {
  for report in audit_exact_sum(Options { sizes: [100, 10, 2, 1] }) {
    confirm(pair_sizes(report) == [0, 1] and report.source is none, "the smallest size is shown")
  }

  short: List<F64> = [3.0, 3.0, 7.0]
  long = whole_numbers(0, 9)
  listings: List<List<List<F64>>> = [[short], [long, short], [short, long]]
  for datasets in listings {
    for report in audit_exact_sum(Options { datasets }) {
      confirm(pair_sizes(report) == [2, 3], "the pair has the fewest records of any of mine")
      confirm(report.source == datasets.find(short), "its source is my shortest dataset")
    }
  }
}

fn main() {
  try_sound_count()
  try_no_noise()
  try_orders_of_sizes()
  try_few_search_runs()
  try_orders_of_datasets()
  try_more_datasets()
  try_readme_limits()
}
