// The slots that divide a cycle: how they're laid out, and how to find one.

part of cycles

// The part of every cycle that one item gets. A node's slots are in order, and cover 0 to 1.
type Slot<T: Owned + Copy> {
  start: Fraction,
  share: Positive,
  item: Pattern<T>,
  voices_before: Integer,
}

// Gives each item a share of the cycle that's in proportion to its weight.
fn weighted_slots<T: Owned + Copy>(items: [(Positive, Pattern<T>)]) -> List<Slot<T>> {
  claim fill_a_cycle(result)
  claim result.size == items.size and every i, slot in result {
    identical(slot.item, items[i].1)
      and slot.share.value() == items[i].0.value().over(total_weight(items))
  }

  var total = Fraction(0)
  for at, (weight, _) in items {
    invariant total.value() == total_weight(items[..at])

    total = total.add(weight)
  }

  var slots = List<Slot<T>>(), start = Fraction(0)
  proof rational.zero_and_one(total.value().inverse())
  for at, (weight, item) in items {
    invariant slots.size == at and are_end_to_end(slots) and start.value() == end_of(slots)
    invariant start.value() == total_weight(items[..at]).over(total.value())

    // The slots so far have their items and shares.
    invariant every i, slot in slots {
      identical(slot.item, items[i].1)
        and slot.share.value() == items[i].0.value().over(total.value())
    }

    proof rational.distributes(total_weight(items[..at]), weight.value(), total.value().inverse())
    share = weight.div(total)
    end = start.add(share)
    add_slot(edit slots, replace(edit start, end), share, item)
  }

  proof if not items.is_empty() {
    rational.over_undoes_times(whole(1), total.value())
    rational.zero_and_one(total.value())
  }

  slots
}

// Lays a slot after the others, and numbers its voices after theirs.
fn add_slot<T: Owned + Copy>(
  edit slots: List<Slot<T>>,
  take start: Fraction,
  take share: Positive,
  take item: Pattern<T>,
) {
  proved require are_end_to_end(slots) and start.value() == end_of(slots)
  claim are_end_to_end(slots) and end_of(slots) == (old start).value().plus((old share).value())
  claim slot_voices(slots) == slot_voices(old slots) + (old item).voices.value()
  claim slots.size == old slots.size + 1
    and every i, slot in old slots { identical(slots[i], slot) }
  claim identical(slots[slots.size - 1].item, old item)
  claim slots[slots.size - 1].share.value() == (old share).value()

  slots.push(Slot { start, share, item, voices_before: voices_in(slots) })
}

fn voices_in<T: Owned + Copy>(slots: [Slot<T>]) -> Integer {
  proved require are_end_to_end(slots)
  claim result.value() == slot_voices(slots)

  if slots.last() is some(last) { last.voices_before.add(last.item.voices) } else { Integer(0) }
}

// The time that a slot takes up in one cycle.
fn slot_times<T: Owned + Copy>(slots: [Slot<T>], at: Size, grid: Grid, cycle: Fraction) -> Span {
  proved require fill_a_cycle(slots) and at < slots.size and cycle.is_whole()
  claim result.value()
    == grid.value().nest(slots[at].timing(cycle.top())).times(whole_cycle(cycle.top()))

  proof slot_lies_between_its_ends(slots[at], cycle.top(), grid.value())
  grid.times(slots[at].start.add(cycle), slot_end(slots, at).add(cycle))
}

// This is looked up, since adding a long share to a long start is slow.
fn slot_end<T: Owned + Copy>(slots: [Slot<T>], at: Size) -> Fraction {
  proved require fill_a_cycle(slots) and at < slots.size
  claim result.value() == slots[at].end()

  if slots.get(at + 1) is some(next) { next.start } else { Fraction(1) }
}

// In cycle n, the slot holds the item's own cycle n.
fn Slot.grid(self, cycle: Fraction) -> Grid {
  proved require cycle.is_whole()
  claim result.value() == @timing(cycle.top())

  Grid(cycle.add(@start).sub(cycle.mul(@share)), @share)
}

// The item's value, if it's a plain `repeat`. That fills the slot, so it needs no grid, which would
// be most of the work if the share is long.
fn Slot.plain_value(self) -> read T? {
  if @item.node is :repeated(value) { value } else { none }
}

// The index of the first slot that a place isn't past the end of, or the number of slots if there's
// none. It's a binary search, so that a short query of a long sequence stays cheap.
fn slot_at<T: Owned + Copy>(slots: [Slot<T>], place: Place) -> Size {
  proved require fill_a_cycle(slots)
  claim result <= slots.size
  claim every i, slot in slots { (i < result) == place.value().is_past(slot.end()) }

  proof slots_are_in_order(slots)
  var low: Size = 0, high = slots.size
  while low < high {
    // The place is past the slots before `low`, and not past those from `high` on.
    invariant every i in 0..low { place.value().is_past(slots[i].end()) }
    invariant every i in high..slots.size { not place.value().is_past(slots[i].end()) }

    middle = (low + high) / 2
    if place.is_past(slot_end(slots, middle)) { low = middle + 1 } else { high = middle }
  }

  low
}

// The index of the first slot that touches `from..to`, and the index after the last.
fn slots_touching<T: Owned + Copy>(
  slots: [Slot<T>],
  take from: Fraction,
  to: Fraction,
) -> (Size, Size) {
  proved require fill_a_cycle(slots)
  claim result.0 <= result.1 <= slots.size
  claim every i, slot in slots {
    (result.0 <= i < result.1) == slot.touches((old from).value(), to.value())
  }

  proof slots_are_in_order(slots)
  first = slot_at(slots, Place { position: from, is_rising: true })
  var after = first
  while after < slots.size and slots[after].start.is_before(to) {
    invariant every i in first..after { slots[i].start.value().is_below(to.value()) }

    after += 1
  }

  (first, after)
}
