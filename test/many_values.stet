// Gives an audit far more values than the tests do. Work that grew with the square of the values or
// of the pairs would take minutes here.
import noise_audit { Limits, Options, Privacy, Report, SettingError, audit }
import random
import ./helpers { confirm, laplace, whole_numbers }

// The function only leaks through a record of 77.
fn audit_values(count: Int, search_runs: Int) -> Report {
  var rng = random.new(1)
  audit(
    (records, edit _) => F64(records.count(record => record == 77.0)),
    Privacy { epsilon: 1.0 },
    Limits { low: 0.0, high: 1_000_000.0, whole_numbers: true },
    edit rng,
    Options { neighbors: :replace, values: whole_numbers(1, count), search_runs },
  )
}

fn is_refused_for_memory(count: Int) -> Bool {
  _ = audit_values(count, 2_000_000) catch problem { return problem is :too_much_memory(_, _) }
  false
}

fn pairs_tried(high: F64, values: List<F64>) -> Int {
  var rng = random.new(1)
  report = audit(
    (records, edit noise) => F64(records.size) + laplace(1.0, edit noise),
    Privacy { epsilon: 1.0 },
    Limits { low: 0.0, high },
    edit rng,
    Options {
      neighbors: :replace,
      sizes: [1],
      search_runs: 30_000_000,
      memory_limit: 100_000_000_000,
      values,
    },
  )

  report.pairs_tried
}

fn main() {
  start = Clock.monotonic()
  confirm(is_refused_for_memory(100_000), "100,000 values are refused for memory")
  confirm(Clock.monotonic() - start <= 1s, "the refusal takes at most a second")

  report = audit_values(100, 5_000_000)
  Console.print("{report}")
  confirm(report.verdict is :violation, "the leak is found")

  whole = whole_numbers(1, 1_600)
  confirm(pairs_tried(1_600.0, whole) == 1_280_800, "whole numbers give all their pairs")

  powers = List.filled_by(1_600, at => F64(2.0).powi(at - 800))
  confirm(pairs_tried(F64(2.0).powi(800), powers) == 1_282_401, "powers give all their pairs")
}
