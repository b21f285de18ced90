// Measures README.md's rare leak, and checks both of its remedies. It takes over a minute, so build
// it and run it by hand after any change to the search.
import noise_audit { Limits, Options, Privacy, audit }
import random { Rng }
import /test/helpers { confirm, laplace }

// The sum keeps its claim, apart from one call in 1,000 on a dataset of one record.
fn rarely_leaky_sum(records: [F64], edit rng: Rng) -> F64 {
  if records.size == 1 and rng.below(1_000) == 0 { return -1_000_000.0 }
  records.sum() + laplace(100.0, edit rng)
}

fn caught_of_20(options: Options) -> Int {
  reports = List.filled_by(20, seed => {
    var rng = random.new(seed)
    limits = Limits { low: 0.0, high: 100.0 }
    audit(rarely_leaky_sum, Privacy { epsilon: 1.0 }, limits, edit rng, options)
  })

  caught = reports.count(report => report.verdict is :violation)
  Console.print("With a runs_each of {reports[0].runs_each}, caught in {caught} audits of 20")
  caught
}

fn main() {
  _ = caught_of_20(Options {})
  confirm(caught_of_20(Options { search_runs: 20_000_000 }) >= 18, "more runs help")
  confirm(caught_of_20(Options { sizes: [1] }) >= 18, "fewer sizes help")
}
