// The slots that divide a cycle, and how to find one.

part of cycles

// The part of every cycle that one item gets. A node's slots are in order, and cover 0 to 1.
type Slot<T: Owned + Copy> {
  start: Fraction,
  share: Positive,
  item: Pattern<T>,
  voices_before: Integer,
}

// The time that a slot takes up in one cycle.
fn slot_times<T: Owned + Copy>(slots: [Slot<T>], at: Size, grid: Grid, cycle: Fraction) -> Span {
  proved require fill_a_cycle(slots) and at < slots.size and cycle.is_whole()
  claim result.value()
    == grid.value().nest(slots[at].timing(cycle.top())).times(whole_cycle(cycle.top()))

  proof slot_lies_between_its_ends(slots[at], cycle.top(), grid.value())
  grid.times(slots[at].start.add(cycle), slot_end(slots, at).add(cycle))
}

// This is looked up, since adding a long share to a long start is slow.
fn slot_end<T: Owned + Copy>(slots: [Slot<T>], at: Size) -> Fraction {
  proved require fill_a_cycle(slots) and at < slots.size
  claim result.value() == slots[at].end()

  if slots.get(at + 1) is some(next) { next.start } else { Fraction(1) }
}

// In cycle n, the slot holds the item's own cycle n.
fn Slot.grid(self, cycle: Fraction) -> Grid {
  proved require cycle.is_whole()
  claim result.value() == @timing(cycle.top())

  Grid(cycle.add(@start).sub(cycle.mul(@share)), @share)
}

// The item's value, if it's a plain `repeat`. That fills the slot, so it needs no grid, which would
// be most of the work if the share is long.
fn Slot.plain_value(self) -> read T? {
  if @item.node is :repeated(value) { value } else { none }
}

// The index of the first slot that a place isn't past the end of, or the number of slots if there's
// none. It's a binary search, so that a short query of a long sequence stays cheap.
fn slot_at<T: Owned + Copy>(slots: [Slot<T>], place: Place) -> Size {
  proved require fill_a_cycle(slots)
  claim result <= slots.size
  claim every i, slot in slots { (i < result) == place.value().is_past(slot.end()) }

  proof slots_are_in_order(slots)
  var low: Size = 0, high = slots.size
  while low < high {
    invariant every i in 0..low { place.value().is_past(slots[i].end()) }
    invariant every i in high..slots.size { not place.value().is_past(slots[i].end()) }

    middle = (low + high) / 2
    if place.is_past(slot_end(slots, middle)) { low = middle + 1 } else { high = middle }
  }

  low
}

// The index of the first slot that touches `from..to`, and the index after the last.
fn slots_touching<T: Owned + Copy>(
  slots: [Slot<T>],
  take from: Fraction,
  to: Fraction,
) -> (Size, Size) {
  proved require fill_a_cycle(slots)
  claim result.0 <= result.1 <= slots.size
  claim every i, slot in slots {
    (result.0 <= i < result.1) == slot.touches((old from).value(), to.value())
  }

  proof slots_are_in_order(slots)
  first = slot_at(slots, Place { position: from, is_rising: true })
  var after = first
  while after < slots.size and slots[after].start.is_before(to) {
    invariant every i in first..after { slots[i].start.value().is_below(to.value()) }

    after += 1
  }

  (first, after)
}
