// A wanted error, as a user of the package sees it.

import json { Json }
import random
import vegas {
  BudgetTooSmall, Estimate, NotFinite, Options, Overflow, Peak, WantedError, integrate,
  integrate_from, integrate_with_peaks,
}
import ../bench/common/normal { normal }

const square = [(0.0, 1.0); 2]
const one_percent = Options { wanted_error: 0.01 }

fn bell(x: [F64], center: F64 = 0.37) -> F64 { normal(x, center, 0.05) }

// Integrates the bell in four dimensions, and checks the count of its calls.
fn run_bell(budget: Int, options: Options, scale: F64 = 1.0) -> Estimate {
  var rng = random.new(1), calls = 0
  found = integrate(
    x => {
      calls += 1
      scale * bell(x)
    },
    [(0.0, 1.0); 4],
    budget,
    edit rng,
    options,
  )

  expect found.evaluations == calls
  found
}

test "a wanted error is finite and above 0" {
  expect WantedError.of(each(0.0, -0.0, -0.01, F64.nan(), F64.infinity())) is none
  expect WantedError.of(each(5e-324, 0.01, 2.0, F64.max_value())) is not none
}

test "a wanted error leaves the smallest budget as it is" {
  expect run_bell(39, one_percent) fails BudgetTooSmall { needed: 40 }
  expect run_bell(40, one_percent).evaluations == 40
}

test "the last round can meet a wanted error, even exactly, and with none it isn't met" {
  options = Options { measuring_rounds: 2 }
  plain = run_bell(12_000, options)
  expect plain.verdict == :agree and not plain.met_wanted_error

  reached = plain.standard_error / plain.integral
  (wanted_error, met_wanted_error) = each((reached, true), (reached.nextafter(0.0), false))
  expect run_bell(12_000, Options { ..options, wanted_error }).met_wanted_error == met_wanted_error
}

data Saved is Json { found: Estimate }

// This has every field, with the grid and its peaks bit for bit.
fn in_full(take found: Estimate) -> Text { json.encode(Saved { found }) }

test "a wanted error that's out of reach changes nothing" {
  found = run_bell(100_000, Options { wanted_error: 0.000001 })
  expect found.evaluations == 100_000 and not found.met_wanted_error
  expect in_full(found) == in_full(run_bell(100_000, Options {}))
}

test "an integral of 0 doesn't meet a wanted error" {
  var rng = random.new(1)
  nothing = integrate(_ => 0.0, square, 100_000, edit rng, one_percent)
  canceled = integrate(x => bell(x, 0.3) - bell(x, 0.7), square, 100_000, edit rng, one_percent)
  expect nothing.verdict == :too_few_hits and canceled.verdict == :agree
  for found in [nothing, canceled] {
    expect found.evaluations == 100_000 and not found.met_wanted_error
  }
}

test "a result that was saved before there were wanted errors still opens" {
  text = `{"found":{"integral":1,"standard_error":0.5,"consistency":1,"verdict":"agree",`
    + `"rounds":[],"evaluations":40,"grid":[[0,1]]}}`
  expect not json.decode<Saved>(text).found.met_wanted_error
}

test "a run that stops early is the same as one with that many rounds, at any scale" {
  scale = each(1.0, -1e300, 1e-300)
  found = run_bell(100_000, one_percent, scale)
  expect found.rounds.size == 2 and found.evaluations == 60_000

  plain = run_bell(60_000, Options { measuring_rounds: 2 }, scale)
  expect in_full(found) == in_full(Estimate { ..plain, met_wanted_error: true })
}

type FewRounds = Int where 0 <= it <= 3

test "a smooth function stops at the first round that would meet the error as a run's last" (
  learning_rounds: FewRounds,
  has_peak: Bool,
  hoped_round: u8,
  seed: Int,
) {
  peaks = List.filled(Int(has_peak), Peak { position: [0.5; 2], widths: [0.3; 2] })
  shorter_runs = List.filled_by(7, at => {
    run_wave(peaks, Options { learning_rounds, measuring_rounds: at + 2 }, seed)
  })

  wanted_error = share_of(shorter_runs[hoped_round % 7])
  found = run_wave(peaks, Options { learning_rounds, measuring_rounds: 8, wanted_error }, seed)
  first = shorter_runs.find_where(run => run.verdict == :agree and share_of(run) <= wanted_error)
  expected = Estimate { ..shorter_runs[first else 6], met_wanted_error: first is not none }
  expect in_full(found) == in_full(expected)
}

fn share_of(found: Estimate) -> F64 { found.standard_error / found.integral.abs() }

// Each round has 400 points, so it takes three to agree.
fn run_wave(peaks: [Peak], options: Options, seed: Int) -> Estimate {
  var rng = random.new(seed)
  budget = 400 * (options.learning_rounds + options.measuring_rounds)
  integrate_with_peaks(
    x => (9.0 * x[0] * x[1]).sin() - 3.0,
    square,
    peaks,
    budget,
    edit rng,
    options,
  )
}

test "a negative constant meets a wanted error" {
  var rng = random.new(1)
  found = integrate(_ => -3.0, square, 100_000, edit rng, one_percent)
  expect found.met_wanted_error and found.rounds.size == 2
}

test "scouts don't keep a constant from stopping, as a drop to 0 or a missed top would" {
  peaks = [Peak { position: [0.5; 2], widths: [each(1e-4, 1e3); 2] }]
  var rng = random.new(1)
  found = integrate_with_peaks(_ => -3.0, square, peaks, 20_000, edit rng, one_percent)
  expect found.met_wanted_error and found.rounds.size == 2
}

test "rounds that disagree don't stop a run, however precise they look" {
  var rng = random.new(1), calls = 0
  found = integrate(
    x => {
      calls += 1
      x[0] + F64(calls) / 200_000.0
    },
    square,
    20_000,
    edit rng,
    Options { wanted_error: 0.1 },
  )

  expect found.verdict == :disagree and share_of(found) < 0.1
  expect calls == 20_000 and not found.met_wanted_error
}

test "a narrow agreement doesn't stop a run, but it counts in the last round" {
  (measuring_rounds, rounds_run) = each((10, 8), (3, 3))
  var rng = random.new(1)
  options = Options { ..one_percent, measuring_rounds }
  found = integrate(x => F64(Int(x[0] < 0.7)), [(0.0, 1.0)], 100_000, edit rng, options)
  expect found.met_wanted_error and found.rounds.size == rounds_run
}

test "a run with named peaks stops early, and its grid carries them" {
  peaks = [0.3, 0.7].map(center => Peak { position: [center; 6], widths: [0.05; 6] })
  var rng = random.new(1)
  box = [(0.0, 1.0); 6]
  options = Options { wanted_error: 0.02 }
  found =
    integrate_with_peaks(x => bell(x, 0.3) + bell(x, 0.7), box, peaks, 100_000, edit rng, options)
  expect found.met_wanted_error and found.rounds.size == 2 and found.grid.named_peaks() == peaks
  expect found.integral.is_near(2.0, 4.0 * found.standard_error)
}

test "a run from a grid stops early" {
  grid = run_bell(100_000, one_percent).grid
  var rng = random.new(2)
  options = Options { ..one_percent, learning_rounds: 0 }
  found = integrate_from(x => bell(x), grid, 50_000, edit rng, options)
  expect found.met_wanted_error and found.evaluations == 10_000
}

// The function gives NaN after 75,000 calls. Returns whether the run got that far.
fn reaches_nan(value: fn([F64]) -> F64, box: [(F64, F64)], wanted_error: WantedError) -> Bool {
  var rng = random.new(1), calls = 0, bad_point = List<F64>()
  _ = integrate(
    x => {
      calls += 1
      if calls <= 75_000 { return value(x) }
      bad_point = x
      F64.nan()
    },
    box,
    100_000,
    edit rng,
    Options { wanted_error },
  ) catch NotFinite(e) {
    expect calls == 75_001 and e.point == bad_point
    return true
  }

  false
}

test "a bad value only fails a run that goes on to it" {
  (wanted_error, is_reached) = each((0.01, false), (0.000001, true))
  expect reaches_nan(x => bell(x), [(0.0, 1.0); 4], wanted_error) == is_reached
}

test "an overflow is still reported only after the last round" {
  var rng = random.new(1)
  expect integrate(_ => 1e300, [(0.0, 1e10)], 1_000, edit rng, one_percent) fails Overflow {}
  expect reaches_nan(_ => 1e300, [(0.0, 1e10)], 0.01)
}
