// Learns each peak's bell, and its share of the points, from the learning rounds.
//
// A value has to be credited to the peaks that overlap there, or to none of them. That's done by a
// model of |f| as the bells on a flat background, which is fitted a step further after each round
// (expectation-maximization). The grid is left out of the model, or it would take over one side of
// a peak, and the bell would learn only the other.

import math
import ./bell { Bell }
import ./fit { Hit, fitted }
import ./grid { Grid, first_share }
import ./mixture { Mixture }
import ./peak { Target }
import ./per_bell { BellId, PerBell, Role }
import ./plan { Plan }
import ./sample { Sample }
import ./wide { Unit, Wide }

// A bell keeps at most this many of a round's points, so that a larger budget takes no more memory.
const most_hits = 10_000

// This part of the spare points is split as it was before any learning, since a peak that looks
// small may not have been found yet.
const even_share = 0.2

// And this part stays as the last round had it, which keeps the shares from swinging.
const kept_share = 0.3

// The model has this part of each peak where it was named, so that a bell that has wandered off can
// come back.
const named_part = 0.05

// Nothing in the model falls below these shares of the integral, since it would take too many
// rounds to grow back.
const least_background = 0.01
const least_mass = 1e-6

// The bells account for a value that's up to this many times their height there.
const margin = 2.0

type Kept { point: List<F64>, height: F64 }

// The points of one bell, or those of the grid. The sums are of their weighted values.
type Cloud { points: Size = 0, sizes: F64 = 0.0, squares: F64 = 0.0, kept: List<Kept> = [] }

pub type PeakSurvey {
  grid: read Grid,
  plan: Plan,
  unit: Unit = Unit.new(),
  of_grid: Cloud = Cloud {},
  of_bells: PerBell<Cloud>,

  // The bells, each with as much of the integral as its points found.
  found: Mixture? = none,
  log_found_unit: F64 = 0.0,
  offsets: List<F64>,
}

pub fn PeakSurvey.new(grid: Grid, take plan: Plan) -> PeakSurvey {
  PeakSurvey {
    grid,
    offsets: List.filled(grid.dimensions(), 0.0),
    of_bells: PerBell.filled_by(grid.targets.size, _ => Cloud {}),
    plan,
  }
}

// Records a sample and its weighted value.
pub fn PeakSurvey.add(edit self, sample: Sample, value: Wide) {
  if @unit.grow_for(value) is some(shift) { @rescale(shift) }

  size = @unit.measure(value).abs()
  edit cloud = if sample.origin is :bell(id) { @of_bells.of(id) } else { @of_grid }
  cloud.points += 1
  cloud.sizes += size
  cloud.squares += size * size
  if sample.origin is :bell(id)
      and cloud.points % stride(@plan.bells.of(id)) == 0
      and sample.height != 0.0 {
    cloud.kept.push(Kept { point: sample.point, height: sample.height })
  }
}

fn stride(points: Int) -> Int { points.ceil_div(most_hits) }

fn PeakSurvey.rescale(edit self, shift: Int) {
  @of_grid.rescale(shift)
  for id in @of_bells.ids() { @of_bells.of(id).rescale(shift) }
}

fn Cloud.rescale(edit self, shift: Int) {
  (@sizes, @squares) = (@sizes.ldexp(shift), @squares.ldexp(2 * shift))
}

fn PeakSurvey.sizes(self) -> PerBell<F64> {
  PerBell.filled_by(@grid.targets.size, id => @of_bells.of(id).sizes)
}

// The share of a sample's value that the bells don't account for. All of their points have to have
// been added. Without this the grid would follow the slopes of the named peaks, and miss any other.
pub fn PeakSurvey.unexplained_share(edit self, sample: Sample) -> F64 {
  if sample.height == 0.0 { return 0.0 }
  if @found is none {
    @found = Mixture.new(@grid, 1.0, @sizes())
    @log_found_unit = @unit.log_size(margin / F64(@plan.points()))
  }

  found = @found else panic("it was just made")
  log_explained = @log_found_unit + found.log_density(sample.point, -F64.infinity(), edit @offsets)
  max(1.0 - (log_explained - sample.height.abs().ln()).exp(), 0.0)
}

// Returns the grid with its peaks as the next round should have them. `masses` has each peak's
// share of the integral in the model, and is brought up to date.
pub fn PeakSurvey.improve(self, edit masses: [F64]) -> Grid {
  claim identical(result.axes, @grid.axes) and result.has_peaks_of(@grid)

  total_size = @of_grid.sizes + math.sum(@sizes().in_order())
  if total_size == 0.0 { return @grid }  // Zeros say nothing about the peaks.

  model = model_of(@grid, masses)
  var bells = List<Bell>()
  log_magnitude = @unit.log_size(total_size / F64(@plan.points()))
  for at, target in @grid.targets {
    hits = Role.all.flat_map(role => @hits(BellId { role, peak: at }, masses[at], model))
    mass = math.sum_of(hits, hit => (hit.log_size - log_magnitude).exp())
    masses[at] = mass.clamp(least_mass, 1.0)

    // A width that's near either end of the range of F64 may have nowhere to go.
    next = Target { ..target, learned: fitted(target.learned, @grid.axes, hits) }
    bells.push(if next.learned_peak().fits(@grid.axes) { next.learned } else { target.learned })
  }

  @grid.with_learned(bells, @shares())
}

// What `improve` takes the masses to be before any is known.
pub fn first_masses(grid: Grid) -> List<F64> {
  List.filled(grid.targets.size, first_share / F64(grid.targets.size))
}

table part_for(role: Role) -> F64 {
  :named   => named_part
  :learned => 1.0 - named_part
}

fn model_of(grid: Grid, masses: [F64]) -> Mixture {
  background = max(1.0 - math.sum(masses), least_background)
  parts = PerBell.filled_by(masses.size, id => part_for(id.role) * masses[id.peak])
  Mixture.new(grid, background, parts)
}

// A bell's points, whose sizes add up to the part of the integral that the model credits to it.
fn PeakSurvey.hits(self, bell: BellId, peak_mass: F64, model: Mixture) -> List<Hit> {
  mass = part_for(bell.role) * peak_mass
  volume = @grid.volume()
  var offsets = List.filled(@grid.dimensions(), 0.0)
  points = @plan.bells.of(bell) / stride(@plan.bells.of(bell))
  @of_bells.of(bell).kept.map(kept => {
    size =
      model.weight(kept.point, volume, edit offsets).times(kept.height).times(mass / F64(points))
    Hit { point: kept.point, log_size: size.log_size() }
  })
}

// By Kleiss and Pittau's rule, which sends points to where they lower the variance most.
fn PeakSurvey.shares(self) -> List<F64> {
  peaks = @grid.targets.size
  needs = List.filled_by(peaks, at => need(@of_bells.named[at], @of_bells.learned[at]))
  total_need = math.sum(needs) + need(@of_grid, Cloud {})
  List.filled_by(peaks, at => {
    even_share * first_share / F64(peaks)
      + kept_share * @grid.targets[at].share
      + (1.0 - even_share - kept_share) * needs[at] / total_need
  })
}

// The number of points in two clouds, times the root mean square of their values.
fn need(a: Cloud, b: Cloud) -> F64 { (F64(a.points + b.points) * (a.squares + b.squares)).sqrt() }
