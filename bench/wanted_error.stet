// Counts the runs that meet a wanted error, for seeds 1 to 100. This exits with 1 if too few of any
// case's runs end as they should.

import cores
import random
import vegas { Estimate, NotFinite, Options, Peak, WantedError }
import ./common/normal { normal }
import ./common/runner { Bench, exit_code }

const one_percent = Options { wanted_error: 0.01 }

fn bell(x: [F64], center: F64 = 0.37) -> F64 { normal(x, center, 0.05) }

// These are data and not closures, since the package's claims are proved again for each closure.
type Shape = bell | constant(F64) | two_bells | canceling_bells | bell_then_nan

fn Shape.value(self, x: [F64], call: Int) -> F64 {
  match self {
    :bell => bell(x)
    :constant(height) => height
    :two_bells => bell(x, 0.3) + bell(x, 0.7)
    :canceling_bells => bell(x, 0.3) - bell(x, 0.7)
    :bell_then_nan => if call <= 75_000 { bell(x) } else { F64.nan() }
  }
}

// Every run has to count its calls rightly, and may only stop early if it met its wanted error.
fn run(
  shape: Shape,
  dimensions: Size,
  seed: Int,
  options: Options = one_percent,
  budget: Int = 100_000,
  peaks: [Peak] = [],
) -> Estimate {
  var rng = random.new(seed), calls = 0, bad_point = List<F64>()
  box = List.filled(dimensions, (0.0, 1.0))
  found = vegas.integrate_with_peaks(x => {
    calls += 1
    value = shape.value(x, calls)
    if value.is_nan() { bad_point = x }
    value
  }, box, peaks, budget, edit rng, options) catch NotFinite(e) {
    if calls != 75_001 or e.point != bad_point { panic("the wrong call was reported") }
    fail e
  }

  is_met = options.wanted_error is some(wanted)
    and found.verdict == :agree
    and found.standard_error <= wanted * found.integral.abs()
  if calls != found.evaluations { panic("the calls were miscounted") }
  if found.met_wanted_error != is_met { panic("the run is wrong about its wanted error") }
  if calls < budget and not is_met { panic("the run stopped too soon") }
  found
}

fn are_alike(a: Estimate, b: Estimate) -> Bool {
  (a.integral, a.standard_error, a.consistency) == (b.integral, b.standard_error, b.consistency)
    and (a.verdict, a.evaluations) == (b.verdict, b.evaluations)
    and a.rounds == b.rounds
    and a.grid.edges() == b.grid.edges()
}

fn stops_soon(seed: Int) -> Bool {
  found = run(:bell, 4, seed)
  measuring_rounds = found.rounds.size
  plain = run(:bell, 4, seed, Options { measuring_rounds }, 50_000 + 5_000 * measuring_rounds)
  if not are_alike(found, plain) { panic("stopping changed the numbers") }
  found.met_wanted_error and measuring_rounds <= 5
}

fn stops_later(seed: Int) -> Bool {
  found = run(:bell, 4, seed, Options { wanted_error: 0.001, measuring_rounds: 90 }, 500_000)
  found.met_wanted_error and 10 <= found.rounds.size <= 30
}

fn never_stops(seed: Int) -> Bool {
  found = run(:bell, 4, seed, Options { wanted_error: 0.000001 })
  not found.met_wanted_error and are_alike(found, run(:bell, 4, seed, Options {}))
}

fn constant_stops(seed: Int) -> Bool {
  found = run(:constant(-3.0), 2, seed)
  found.met_wanted_error and found.rounds.size <= 5
}

fn zero_goes_on(seed: Int) -> Bool { run(:constant(0.0), 2, seed).verdict == :too_few_hits }

fn canceling_bells(seed: Int) -> Estimate { run(:canceling_bells, 2, seed) }

fn stops_with_peaks(seed: Int) -> Bool {
  peaks = [0.3, 0.7].map(center => Peak { position: [center; 6], widths: [0.05; 6] })
  found = run(:two_bells, 6, seed, Options { wanted_error: 0.02 }, peaks: peaks)
  found.evaluations < 100_000 and found.grid.named_peaks() == peaks
}

fn stops_from_a_grid(seed: Int) -> Bool {
  grid = run(:bell, 4, seed).grid
  options = Options { ..one_percent, learning_rounds: 0 }
  var rng = random.new(seed)
  found = vegas.integrate_from(x => bell(x), grid, 50_000, edit rng, options)
  found.met_wanted_error and found.evaluations <= 25_000
}

fn reaches_nan(wanted_error: WantedError, seed: Int) -> Bool {
  _ = run(:bell_then_nan, 4, seed, Options { wanted_error }) catch NotFinite(_) { return true }
  false
}

fn holds(title: Str, least: Int, outcomes: [Bool]) -> Bool {
  count = outcomes.count(is_good => is_good)
  Console.print("{title.pad_end(44)} {count} runs, of at least {least}")
  count >= least
}

fn main() -> u8 {
  seeds = Bench {}.all_seeds()
  canceled = cores.map(seeds, canceling_bells)
  exit_code([
    holds("the bell meets 1% in five rounds", 90, cores.map(seeds, stops_soon)),
    holds("the bell meets 0.1% in 10 to 30", 90, cores.map(seeds, stops_later)),
    holds("the bell never meets a millionth", 100, cores.map(seeds, never_stops)),
    holds("-3 meets 1% in five rounds", 100, cores.map(seeds, constant_stops)),
    holds("0 has too few hits", 100, cores.map(seeds, zero_goes_on)),
    holds(
      "bells that cancel never meet 1%",
      100,
      canceled.map(found => not found.met_wanted_error),
    ),
    holds("bells that cancel agree", 90, canceled.map(found => found.verdict == :agree)),
    holds("two named bells stop early", 90, cores.map(seeds, stops_with_peaks)),
    holds("a reused grid stops early", 90, cores.map(seeds, stops_from_a_grid)),
    holds("1% stops before a late NaN", 90, cores.map(seeds, seed => not reaches_nan(0.01, seed))),
    holds(
      "a millionth reports a late NaN",
      100,
      cores.map(seeds, seed => reaches_nan(0.000001, seed)),
    ),
  ])
}
