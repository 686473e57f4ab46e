// A wanted error, as a user of the package sees it.

import json { Json }
import math { tau }
import random
import vegas { BudgetTooSmall, Estimate, Options, WantedError, integrate }

const square = [(0.0, 1.0); 2]
const one_percent = Options { wanted_error: 0.01 }

fn bell(x: [F64], center: F64 = 0.37) -> F64 {
  (-200.0 * math.sum_of(x, t => (t - center).powi(2))).exp() / (0.05 * tau.sqrt()).powi(x.size)
}

// Integrates the bell in four dimensions, and checks the count of its calls.
fn run_bell(budget: Int, options: Options, scale: F64 = 1.0) -> Estimate {
  var rng = random.new(1), calls = 0
  found = integrate(
    x => {
      calls += 1
      scale * bell(x)
    },
    [(0.0, 1.0); 4],
    budget,
    edit rng,
    options,
  )

  expect found.evaluations == calls
  found
}

test "a wanted error is finite and above 0" {
  expect WantedError.of(each(0.0, -0.0, -0.01, F64.nan(), F64.infinity())) is none
  expect WantedError.of(each(5e-324, 0.01, 2.0, F64.max_value())) is not none
}

test "a wanted error leaves the smallest budget as it is" {
  expect run_bell(39, one_percent) fails BudgetTooSmall { needed: 40 }
  expect run_bell(40, one_percent).evaluations == 40
}

test "the last round can meet a wanted error, even exactly, and with none it isn't met" {
  options = Options { measuring_rounds: 2 }
  plain = run_bell(12_000, options)
  expect plain.verdict == :agree and not plain.met_wanted_error

  reached = plain.standard_error / plain.integral
  (wanted_error, met_wanted_error) = each((reached, true), (reached.nextafter(0.0), false))
  expect run_bell(12_000, Options { ..options, wanted_error }).met_wanted_error == met_wanted_error
}

data Saved is Json { found: Estimate }

// This has every field, with the grid and its peaks bit for bit.
fn in_full(take found: Estimate) -> Text { json.encode(Saved { found }) }

test "a wanted error that's out of reach changes nothing" {
  found = run_bell(100_000, Options { wanted_error: 0.000001 })
  expect found.evaluations == 100_000 and not found.met_wanted_error
  expect in_full(found) == in_full(run_bell(100_000, Options {}))
}

test "an integral of 0 doesn't meet a wanted error" {
  var rng = random.new(1)
  nothing = integrate(_ => 0.0, square, 100_000, edit rng, one_percent)
  canceled = integrate(x => bell(x, 0.3) - bell(x, 0.7), square, 100_000, edit rng, one_percent)
  expect nothing.verdict == :too_few_hits and canceled.verdict == :agree
  for found in [nothing, canceled] {
    expect found.evaluations == 100_000 and not found.met_wanted_error
  }
}

test "a result that was saved before there were wanted errors still opens" {
  text = `{"found":{"integral":1,"standard_error":0.5,"consistency":1,"verdict":"agree",`
    + `"rounds":[],"evaluations":40,"grid":[[0,1]]}}`
  expect not json.decode<Saved>(text).found.met_wanted_error
}
