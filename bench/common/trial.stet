// An integral with a known answer, and how to run the package on it.

import bytes { Bytes }
import json { Json }
import math
import random
import vegas { Estimate, Grid, Options, Peak }
import ./shape { Shape }

pub data Trial {
  box: List<(F64, F64)>,

  // The function is the sum of each shape times its factor.
  terms: List<(F64, Shape)>,

  exact: F64,
  peaks: List<Peak> = [],
  budget: Int = 100_000,
  options: Options = Options {},

  // For this many calls, the function is just its first term.
  hidden_calls: Int = 0,

  // With this, it's a second run that's judged, from the first one's grid.
  reuse: Reuse? = none,
}

pub data Reuse { saved_as: Format, budget: Int, options: Options }

pub type Format = edges | json

pub data Saved is Json, Bytes { grid: Grid }

pub fn cube(dimensions: Size, side: (F64, F64) = (0.0, 1.0)) -> List<(F64, F64)> {
  List.filled(dimensions, side)
}

// Each peak has one position and one width for every axis.
pub fn named(dimensions: Size, figures: [(F64, F64)]) -> List<Peak> {
  figures.map(((position, width)) => {
    Peak { position: List.filled(dimensions, position), widths: List.filled(dimensions, width) }
  })
}

pub fn Trial.value(self, x: [F64]) -> F64 { sum_of(@terms, x) }

fn sum_of(terms: [(F64, Shape)], x: [F64]) -> F64 {
  math.sum_of(terms, ((factor, shape)) => factor * shape.value(x))
}

pub fn Trial.run(self, seed: Int) -> Estimate {
  var rng = random.new(seed), calls = 0
  first = vegas.integrate_with_peaks(
    x => {
      calls += 1
      if calls <= @hidden_calls { sum_of(@terms[..1], x) } else { @value(x) }
    },
    @box,
    @peaks,
    @budget,
    edit rng,
    @options,
  )

  second = @reuse else return first
  grid = match second.saved_as {
    :edges => Grid.from_edges(first.grid.edges())
    :json => json.decode<Saved>(json.encode(Saved { grid: first.grid })).grid
  }

  vegas.integrate_from(x => @value(x), grid, second.budget, edit rng, second.options)
}

// The same trial, with a wanted error of 0.01.
pub fn Trial.hurried(self) -> Trial {
  var trial = copy self
  trial.options.wanted_error = 0.01
  if edit trial.reuse is some(second) { second.options.wanted_error = 0.01 }
  trial
}

pub Trial is Shown {
  fn text(self) -> Text {
    terms =
      @terms.map(((factor, shape)) => if factor == 1.0 { "{shape}" } else { "{factor} {shape}" })
    var text = "{terms.join(" + ")} in {@box.size}, {plan_of(@budget, @options)}"
    if @reuse is some(second) { text += ", then {plan_of(second.budget, second.options)}" }
    text
  }
}

fn plan_of(budget: Int, options: Options) -> Text {
  goal = if options.wanted_error is some(wanted) { ", to {wanted}" } else { "" }
  "{budget.with_commas()} in {options.learning_rounds} + {options.measuring_rounds} rounds{goal}"
}
