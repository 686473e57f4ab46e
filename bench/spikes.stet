// Integrates spikes that are named at their tips, with formulas that round to infinity or NaN close
// to those. Each trial is run with no wanted error and with one of 0.01. This exits with 1 if too
// many runs fail or mislead either way, or too few agree. Its argument is the number of seeds.

import math { pi }
import vegas { Options, Peak }
import ./common/runner { Bench, exit_code, seeds_from_arguments }
import ./common/score { Limits, usually }
import ./common/trial { Reuse, Trial, cube, named }

// An ordinary point can land at a tip by chance.
fn agreeing(least_agreed: Int) -> Limits { Limits { most_failed: 1, least_agreed } }

fn walk(width: F64) -> Trial {
  tips: List<List<F64>> = [[0.0, 0.0, 0.0], [pi, pi, 0.0], [pi, 0.0, pi], [0.0, pi, pi]]
  peaks = tips.map(position => Peak { position, widths: [width; 3] })
  Trial { box: cube(3, (0.0, pi)), terms: [(1.0, :walk)], peaks, exact: 1.393204 }
}

fn lattice(dimensions: Size, width: F64, exact: F64) -> Trial {
  peaks = named(dimensions, [(0.0, width)])
  Trial { box: cube(dimensions, (-pi, pi)), terms: [(1.0, :lattice)], peaks, exact }
}

fn inverse_distance(dimensions: Size, exact: F64) -> Trial {
  Trial {
    box: cube(dimensions),
    terms: [(1.0, :inverse_distance(List.filled(dimensions, 0.5)))],
    peaks: named(dimensions, [(0.5, 0.01)]),
    exact,
  }
}

fn main() -> u8 {
  bench = Bench { seeds: seeds_from_arguments(), also_hurries: true }
  reused = Trial {
    ..lattice(4, 0.01, 0.309867),
    reuse: Reuse { saved_as: :json, budget: 100_000, options: Options { learning_rounds: 0 } },
  }

  exit_code([
    bench.holds("the walk, named 0.01", walk(0.01), agreeing(usually)),
    bench.holds("the walk, named 0.03", walk(0.03), agreeing(0)),
    bench.holds("the walk, named 0.1", walk(0.1), agreeing(0)),
    bench.holds("the lattice in 3, named 0.01", lattice(3, 0.01, 0.505462), agreeing(80)),
    bench.holds("the lattice in 3, named 0.03", lattice(3, 0.03, 0.505462), agreeing(80)),
    bench.holds("the lattice in 4, named 0.01", lattice(4, 0.01, 0.309867), agreeing(usually)),
    bench.holds("the lattice in 4, named 0.03", lattice(4, 0.03, 0.309867), agreeing(usually)),
    bench.holds("the lattice in 4, from a saved grid", reused, agreeing(usually)),
    bench.holds("1 / r in 2", inverse_distance(2, 3.525494), agreeing(usually)),
    bench.holds("1 / r in 3", inverse_distance(3, 2.380077), agreeing(usually)),
  ])
}
