// Single runs whose numbers are pinned, so that a change which moves any answer is noticed.

import json { Json }
import random
import vegas { Estimate, Grid, Options, Verdict, integrate, integrate_from, integrate_with_peaks }
import ../bench/common/normal { normal }
import ./helpers { named }

fn bell(x: [F64], center: F64) -> F64 { normal(x, center, 0.05) }

fn answer_of(found: Estimate) -> Text {
  "{found.integral.to_fixed(6)} ± {found.standard_error.to_fixed(6)}"
}

test "a plain run with the default options keeps its numbers, at three budgets" {
  (budget, integral, error, verdict) = each(
    (19_000, 0.002505908958416792, 7.556823323001409e-7, Verdict.agree),
    (60_000, 0.0025066235727319343, 1.8193154745188762e-7, Verdict.agree),
    (100_000, 0.0025066313883685834, 7.166935211496016e-8, Verdict.agree),
  )
  var rng = random.new(1)
  found = integrate(x => (-(x[0] - 0.37).powi(2) / 2e-6).exp(), [(0.0, 1.0)], budget, edit rng)
  expect found.integral.is_near(integral, 1e-15) and found.standard_error.is_near(error, 1e-15)
  expect found.verdict == verdict
}

test "a steep corner delays a stop" {
  var rng = random.new(1)
  options = Options { wanted_error: 0.05 }
  found = integrate(x => (x[0] + x[1]).pow(-1.4), [(0.0, 1.0); 2], 20_000, edit rng, options)
  expect answer_of(found) == "2.010243 ± 0.006646"
  expect found.evaluations == 14_000 and found.met_wanted_error
}

test "a background that was left out prevents a stop" {
  var rng = random.new(1)
  options = Options { wanted_error: 0.01 }
  found = integrate(x => 0.01 + bell(x, 0.37), [(0.0, 1.0); 6], 100_000, edit rng, options)
  expect answer_of(found) == "1.002544 ± 0.002134" and found.verdict == :too_few_hits
  expect found.evaluations == 100_000 and not found.met_wanted_error
}

test "a steep edge counts once, though the rules on faces and on corners both see it" {
  var rng = random.new(14)
  found = integrate(x => x[0].pow(-0.65), [(0.0, 1.0)], 20_000, edit rng)
  expect answer_of(found) == "2.855257 ± 0.001621" and found.verdict == :agree
}

test "a wrong peak is let off by the heights around it as it was named, not as it was learned" {
  var rng = random.new(1)
  peaks = [named(8, 0.37, 0.05), named(8, 0.55, 0.02)]
  found = integrate_with_peaks(x => bell(x, 0.37), [(0.0, 1.0); 8], peaks, 20_000, edit rng)
  expect answer_of(found) == "1.000524 ± 0.006698" and found.verdict == :agree
}

// The calls, counted from 1, that come within 3e-9 of a narrow peak, and how far above it they lie.
fn calls_at_the_tip(seed: Int) -> List<(Int, List<F64>)> {
  var rng = random.new(seed), calls = 0, near = List<(Int, List<F64>)>()
  options = Options { learning_rounds: 0, measuring_rounds: 2 }
  _ = integrate_with_peaks(
    x => {
      calls += 1
      if x.all(t => t.is_near(0.5, 3e-9)) { near.push((calls, x.map(t => t - 0.5))) }
      1.0
    },
    [(0.0, 1.0); 2],
    [named(2, 0.5, 1e-6)],
    200,
    edit rng,
    options,
  )

  near
}

test "a narrow name caps the scouts' gap, and they stray with the seed" {
  [(6, first), (106, second)] = calls_at_the_tip(1) else panic("other calls were near the tip")
  expect first[0].is_near(5.07e-10, 5e-13) and first[1].is_near(7.19e-10, 5e-13)
  expect second[0].is_near(9.98e-10, 5e-13) and second[1].is_near(1.41e-9, 5e-12)

  [(6, other), ..] = calls_at_the_tip(2) else panic("another call was near the tip")
  expect other[0].is_near(5.03e-10, 5e-13) and other[1].is_near(7.05e-10, 5e-13)
}

data Saved is Json { grid: Grid }

fn two_bells(x: [F64]) -> F64 { bell(x, 0.3) + bell(x, 0.7) }

test "a run with peaks keeps its numbers, and so does one from its saved grid" {
  var rng = random.new(1)
  peaks = [named(4, 0.25, 0.1), named(4, 0.72, 0.03)]
  found = integrate_with_peaks(two_bells, [(0.0, 1.0); 4], peaks, 40_000, edit rng)
  expect answer_of(found) == "1.995769 ± 0.005857" and found.verdict == :agree

  saved = json.decode<Saved>(json.encode(Saved { grid: found.grid }))
  options = Options { learning_rounds: 0, wanted_error: 0.005 }
  again = integrate_from(two_bells, saved.grid, 40_000, edit rng, options)
  expect answer_of(again) == "1.993703 ± 0.009278"
  expect again.evaluations == 8_000 and again.met_wanted_error
}
