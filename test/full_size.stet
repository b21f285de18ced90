// Watches a default audit from inside the audited function. That's 2.5 million calls on up to 100
// records, where the tests' audits are too small to show a stream that repeats or a dataset that's
// cut short.
import noise_audit { Limits, Options, Privacy, Report, audit }
import random { Rng }
import ./helpers { confirm }

const defaults = Options {}

// What one call was given, and what it returned.
data Call { fingerprint: u64, first_draw: u64, output: F64 }

fn fingerprint(records: [F64]) -> u64 {
  var hash = u64(records.size)
  for record in records {
    hash = (hash ^ record.bits()).rotate_left(23) *% 0x9e37_79b9_7f4a_7c15
  }

  hash
}

// Only a hundredth record shows in the output, so the report has to name the largest datasets.
fn watched_audit(edit calls: List<Call>, edit rng: Rng) -> Report {
  audit(
    (records, edit noise) => {
      first_draw = noise.next()
      output = noise.normal() + if records.size == 100 { 2.0 } else { 0.0 }
      calls.push(Call { fingerprint: fingerprint(records), first_draw, output })
      output
    },
    Privacy { epsilon: 1.0 },
    Limits { low: 0.0, high: 1.0 },
    edit rng,
  )
}

fn confirm_counted(calls: [Call], dataset: [F64], hits: Int, report: Report) {
  named = fingerprint(dataset)
  confirm(calls.all(call => call.fingerprint == named), "the last calls got the report's datasets")
  confirm(calls.count(call => report.event.has(call.output)) == hits, "the counts are theirs")
}

fn confirm_report(calls: [Call], report: Report) {
  runs = defaults.confirming_runs
  confirm(calls.size <= defaults.search_runs + 2 * runs, "the audit kept to its budget")
  confirm(report.verdict is :violation, "the leak was found")
  confirm(max(report.pair.first.size, report.pair.second.size) == 100, "a dataset has 100 records")

  confirming = calls.last_items(2 * runs)
  confirm_counted(confirming[..runs], report.pair.first, report.counts.first_hits, report)
  confirm_counted(confirming[runs..], report.pair.second, report.counts.second_hits, report)
}

// A caller who passes no options gets what README.md promises.
fn confirm_defaults(report: Report) {
  confirm(report.confidence == 0.99, "the confidence is 0.99")
  confirm(report.counts.runs == 250_000, "each dataset had 250,000 confirming runs")
  confirm(report.detection_limit.to_fixed(1) == "10.8", "the detection limit is about 10.8")
}

fn main() {
  var rng = random.new(1), calls = List<Call>()
  report = watched_audit(edit calls, edit rng)
  confirm_report(calls, report)
  confirm_defaults(report)

  var draws = calls.map(call => call.first_draw)
  draws.sort()
  draws.dedup()
  confirm(draws.size == calls.size, "no two calls got the same random numbers")
}
