// Gives an audit far more values than the tests do. Work that grew with the square of the values or
// of the pairs would take minutes here.
import noise_audit { Limits, Options, Privacy, Report, SettingError, audit }
import random

// The function only leaks through a record of 77.
fn audit_values(count: Int, search_runs: Int) -> Report {
  var rng = random.new(1)
  audit(
    (records, edit _) => F64(records.count(record => record == 77.0)),
    Privacy { epsilon: 1.0 },
    Limits { low: 0.0, high: 1_000_000.0, whole_numbers: true },
    edit rng,
    Options { neighbors: :replace, values: List.filled_by(count, at => F64(at + 1)), search_runs },
  )
}

fn is_refused_for_memory(count: Int) -> Bool {
  _ = audit_values(count, 2_000_000) catch problem { return problem is :too_much_memory(_, _) }
  false
}

fn main() {
  start = Clock.monotonic()
  if not is_refused_for_memory(100_000) { panic("100,000 values weren't refused for memory") }
  if Clock.monotonic() - start > 1s { panic("the refusal took over a second") }

  report = audit_values(100, 5_000_000)
  Console.print("{report}")
  if report.verdict is :no_violation_found { panic("the leak was missed") }
}
