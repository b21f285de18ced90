// Audits noisy functions whose leaks only show with the caller's own values or datasets.
import noise_audit { Limits, Options, Privacy, Report, audit }
import random { Rng }
import ./helpers { confirm, laplace, whole_numbers }
import ./seeds { Target }

const short = Options { sizes: [], search_runs: 200_000, confirming_runs: 20_000 }

type Mechanism = age_count | percentile

// The function adds Laplace noise of this scale to the mechanism's answer.
data Trial {
  mechanism: Mechanism,
  scale: F64,
  options: Options,
  pairs_tried: Int,
  runs_each: Int,
  target: Target,
}

fn trials() -> List<Trial> {
  every_age = Options { values: whole_numbers(0, 100) }
  top_tenth = List.filled_by(100, at => if at < 90 { 0.0 } else { 100.0 })
  long = List.filled_by(1_000, at => F64(at % 101))
  [
    Trial {
      mechanism: :age_count,
      scale: 0.5,
      options: every_age,
      pairs_tried: 4_334,
      runs_each: 32,
      target: Target { name: "every age, half the noise", useful: 1.9, truth: 2.0 },
    },
    Trial {
      mechanism: :age_count,
      scale: 1.0,
      options: every_age,
      pairs_tried: 4_334,
      runs_each: 32,
      target: Target { name: "every age, enough noise", useful: 0.95, truth: 1.0 },
    },
    Trial {
      mechanism: :percentile,
      scale: 1.0,
      options: Options { ..short, neighbors: :replace, datasets: [top_tenth] },
      pairs_tried: 200,
      runs_each: 125,
      target: Target { name: "a percentile at its edge", useful: 8.0, truth: 100.0 },
    },
    Trial {
      mechanism: :age_count,
      scale: 0.5,
      options: Options { ..short, datasets: [long] },
      pairs_tried: 106,
      runs_each: 235,
      target: Target { name: "a long dataset", useful: 1.8, truth: 2.0 },
    },
  ]
}

fn is_counted(age: F64) -> Bool { 18.0 <= age <= 25.0 }

fn Trial.audited(self, edit rng: Rng) -> Report {
  report = audit(
    (records, edit noise) => {
      exact = match @mechanism {
        :age_count => F64(records.count(is_counted))
        :percentile => records.sorted()[90]
      }

      exact + laplace(@scale, edit noise)
    },
    Privacy { epsilon: 1.0 },
    Limits { low: 0.0, high: 100.0, whole_numbers: true },
    edit rng,
    @options,
  )

  confirm(@is_described_by(report), "this report fits {@target.name}:\n{report}")
  report
}

fn Trial.is_described_by(self, report: Report) -> Bool {
  if report.pairs_tried != @pairs_tried or report.runs_each != @runs_each { return false }
  [mine] = @options.datasets else return report.source is none
  if report.source != 0 or (report.pair.first != mine and report.pair.second != mine) {
    return false
  }

  // Only the removal of a counted age changes the count.
  (_, removal) = "{report}".cut_text("datasets[0] without ")
  @mechanism is :percentile or (removal?.cut(' ').0.to_float() is some(age) and is_counted(age))
}

fn main() {
  all = trials()
  seeds.try_all(all.map(trial => trial.target), (at, edit rng) => all[at].audited(edit rng))
}
