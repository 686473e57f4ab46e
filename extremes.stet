// Keeps the most extreme few of a stream of items.

// The higher an item's rank, the more extreme it is.
pub trait Ranked { rank(self) -> F64 }

pub type Extremes<Item: Ranked + Owned + Copy> {
  capacity: Size,
  kept: Heap<Item> = Heap(),

  // An item has to rank above this to be kept. It rises to the rank of each one that's dropped.
  bar: F64,
}

pub fn Extremes.new(capacity: Size, above: F64) -> Extremes<Item> {
  Extremes { capacity, bar: above }
}

// Most items aren't kept, so ask this before making one.
pub inline fn Extremes.wants(self, rank: F64) -> Bool { rank > @bar }

// Adds an item that's wanted, and then drops the least extreme if there are too many.
pub fn Extremes.add(edit self, take item: Item) {
  @kept.push(item, is_lower)
  if @kept.size > @capacity and @kept.pop(is_lower) is some(dropped) { @bar = dropped.rank() }
}

fn is_lower<Item: Ranked>(a: Item, b: Item) -> Bool { a.rank() < b.rank() }

pub fn Extremes.unordered(self) -> [Item] { @kept.unordered() }

pub fn Extremes.highest_first(self) -> List<Item> { @unordered().sorted_by(item => -item.rank()) }

// A number is its own rank.
F64 is Ranked {
  fn rank(self) -> F64 { self }
}

// Multiplies the numbers by this power of two.
pub fn rescale(edit numbers: Extremes<F64>, shift: Int) {
  numbers.kept = Heap.of(numbers.unordered().map(number => number.ldexp(shift)), is_lower)
  numbers.bar = numbers.bar.ldexp(shift)
}
