import ./peak { Peak }

fn grid_with(shares: [F64]) -> Grid {
  peaks = List.filled(shares.size, Peak { position: [0.5], widths: [0.1] })
  grid = Grid.uniform([(0.0, 1.0)]).with_peaks(peaks)
  grid.with_learned(grid.targets.map(target => target.learned), shares)
}

fn plan_of(box: Int, take named: List<Int>, take learned: List<Int>) -> Plan {
  Plan { box, bells: PerBell { named, learned } }
}

expect Plan.new(grid_with([]), 7) == plan_of(7, [], [])
expect Plan.new(grid_with([0.75, 0.25]), 1_000) == plan_of(100, [25, 25], [636, 214])

// Fractions of a point are carried on to the last bell.
expect Plan.new(grid_with([0.0, 0.0]), 1_000) == plan_of(945, [25, 25], [2, 3])

test "the box and each named peak keep their points, whoever has the rest" (peaks: u8, spare: u16) {
  favorite = each(-1, 0)
  round_size = least_round_size(peaks) + each(0, Int(spare))
  plan = Plan.new(grid_with(List.filled_by(peaks, at => F64(Int(at == favorite)))), round_size)
  expect plan.box + plan.bells.in_order().sum() == round_size and 10 * plan.box >= round_size
  expect plan.box >= least_box_points(round_size, peaks)
  expect plan.bells.named.all(count => count >= max(1, round_size / (20 * Int(peaks))))
}
