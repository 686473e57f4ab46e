// Each peak has two bells: one just as it was named, and one as it was learned.

pub type Role = named | learned

// `peak` is the peak's place among those that were named.
pub data BellId { role: Role, peak: Size }

// All the bells, in the order that a round samples them.
pub fn bell_ids(peaks: Size) -> List<BellId> { PerBell.filled_by(peaks, id => id).in_order() }

// A value for each bell. Both lists have an item for each peak.
pub data PerBell<Item: Owned + Copy> { named: List<Item>, learned: List<Item> }

pub fn PerBell.filled_by(peaks: Size, make: fn(BellId) -> Item) -> PerBell<Item> {
  PerBell {
    named: List.filled_by(peaks, peak => make(BellId { role: :named, peak })),
    learned: List.filled_by(peaks, peak => make(BellId { role: :learned, peak })),
  }
}

pub inline fn PerBell.of(self, id: BellId) -> edit Item {
  match id.role {
    :named => @named[id.peak]
    :learned => @learned[id.peak]
  }
}

pub fn PerBell.ids(self) -> List<BellId> { bell_ids(@named.size) }

// The values in the order of `ids`.
pub fn PerBell.in_order(self) -> List<Item> { @named + @learned }
