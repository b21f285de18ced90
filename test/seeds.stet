// Repeats the audits of some mechanisms over several seeds, and judges how they went. This isn't a
// script itself.
import noise_audit { Report }
import random { Rng }
import ./helpers { confirm }

const usual_seeds = 3

// A mechanism's true epsilon is at most `truth`, and an audit should show at least `useful`.
pub data Target { name: Text, useful: F64, truth: F64 }

// The script's argument, if it has one, is the number of seeds.
pub fn try_all<E>(targets: [Target], audit_at: fn(Size, edit Rng) -> Report fails E) {
  var reports = List.filled(targets.size, List<Report>())
  for seed in 1..=seed_count() {
    var rng = random.new(seed)
    for at in 0..targets.size { reports[at].push(audit_at(at, edit rng)) }
  }

  var failures = 0
  for at, target in targets {
    if not target.is_met_by(reports[at]) { failures += 1 }
  }

  confirm(failures == 0, "every target is met")
}

fn seed_count() -> Int {
  [argument] = Env.args() else return usual_seeds
  argument.to_int() else panic("the argument is the number of seeds")
}

// The default confidence lets one bound in 100 be too high, and the search may be unlucky once in
// 20 audits. So with the usual seeds, every audit has to be right.
fn Target.is_met_by(self, reports: [Report]) -> Bool {
  bounds = reports.map(report => report.lower_bound).sorted()
  too_high = bounds.count(bound => bound > @truth)
  too_low = reports.count(report => {
    is_missed = @truth > report.claimed.epsilon and report.verdict is :no_violation_found
    is_missed or report.lower_bound < @useful
  })

  shown = [0, bounds.size / 2, bounds.size - 1].map(at => bounds[at].to_fixed(3)).join(", ")
  Console.print("{@name}: least, median and most {shown}; wanted {@useful.to_fixed(3)} to {@truth}")
  if too_low + too_high > 0 {
    Console.print("  {too_low} too low, and {too_high} too high")
  }

  too_high <= reports.size / 100 and too_low <= reports.size / 20
}
