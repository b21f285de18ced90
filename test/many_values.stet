// Gives an audit far more values than the tests do. Work that grew with the square of the values or
// of the pairs would take minutes here.
import noise_audit { Limits, Options, Privacy, Report, SettingError, audit }
import random

// The function only leaks through a record of 77.
fn audit_values(count: Int, search_runs: Int) -> Report {
  var rng = random.new(1)
  audit(
    (records, edit _) => F64(records.count(record => record == 77.0)),
    Privacy { epsilon: 1.0 },
    Limits { low: 0.0, high: 1_000_000.0, whole_numbers: true },
    edit rng,
    Options { neighbors: :replace, values: List.filled_by(count, at => F64(at + 1)), search_runs },
  )
}

fn is_refused_for_memory(count: Int) -> Bool {
  _ = audit_values(count, 2_000_000) catch problem { return problem is :too_much_memory(_, _) }
  false
}

fn pairs_tried(high: F64, values: List<F64>) -> Int {
  var rng = random.new(1)
  report = audit(
    (records, edit noise) => {
      F64(records.size) + (1.0 - noise.float()).ln() - (1.0 - noise.float()).ln()
    },
    Privacy { epsilon: 1.0 },
    Limits { low: 0.0, high },
    edit rng,
    Options {
      neighbors: :replace,
      sizes: [1],
      search_runs: 30_000_000,
      memory_limit: 100_000_000_000,
      values,
    },
  )

  report.pairs_tried
}

fn main() {
  start = Clock.monotonic()
  if not is_refused_for_memory(100_000) { panic("100,000 values weren't refused for memory") }
  if Clock.monotonic() - start > 1s { panic("the refusal took over a second") }

  report = audit_values(100, 5_000_000)
  Console.print("{report}")
  if report.verdict is :no_violation_found { panic("the leak was missed") }

  whole = List.filled_by(1_600, at => F64(at + 1))
  if pairs_tried(1_600.0, whole) != 1_280_800 { panic("whole numbers gave the wrong pairs") }

  powers = List.filled_by(1_600, at => F64(2.0).powi(at - 800))
  if pairs_tried(F64(2.0).powi(800), powers) != 1_282_401 { panic("powers gave the wrong pairs") }
}
