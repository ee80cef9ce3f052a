// What's true of how every pattern is put together. Nothing here runs.

part of cycles

spec fn Node.voice_count(self) -> Int {
  match self {
    :repeated(_) => 1
    :stacked(layers) => layer_voices(layers)
    :divided(slots) => slot_voices(slots)
    :retimed(_, inner) | :reversed(inner) => inner.voices.value()
    :varied(variation) => variation.changed.voices.value() + variation.usual.voices.value()
  }
}

spec fn layer_voices<T: Owned + Copy>(layers: [Pattern<T>]) -> Int {
  layers.sum(layer => layer.voices.value())
}

spec fn slot_voices<T: Owned + Copy>(slots: [Slot<T>]) -> Int {
  slots.sum(slot => slot.item.voices.value())
}

spec fn Slot.limit(self) -> Rational { @start.value().plus(@share.value()) }

spec fn Slot.touches(self, from: Rational, to: Rational) -> Bool {
  from.is_below(@limit()) and @start.value().is_below(to)
}

spec fn end_of<T: Owned + Copy>(slots: [Slot<T>]) -> Rational {
  if slots.is_empty() { whole(0) } else { slots[slots.size - 1].limit() }
}

// Each slot's time and voices start where those of the one before it stop.
spec fn are_end_to_end<T: Owned + Copy>(slots: [Slot<T>]) -> Bool {
  every i, slot in slots {
    slot.start.value() == end_of(slots[..i])
      and slot.voices_before.value() == slot_voices(slots[..i])
  }
}

spec fn fill_a_cycle<T: Owned + Copy>(slots: [Slot<T>]) -> Bool {
  are_end_to_end(slots) and (slots.is_empty() or end_of(slots) == whole(1))
}

spec fn total_weight<T: Owned + Copy>(items: [(Positive, Pattern<T>)]) -> Rational {
  claim if items.is_empty() { result == whole(0) } else { result.top > 0 }

  (weight, _) = items.last() else return whole(0)
  earlier = total_weight(items[..items.size - 1])
  proof rational.positives_add_up(earlier, weight.value())
  earlier.plus(weight.value())
}

proof fn slots_are_in_order<T: Owned + Copy>(slots: [Slot<T>]) {
  require fill_a_cycle(slots)
  claim every slot in slots { slot.start.value().is_below(slot.limit()) }
  claim every j in 0..slots.size {
    every i in 0..j { not slots[j].start.value().is_below(slots[i].limit()) }
  }

  claim every slot in slots {
    not slot.start.value().is_below(whole(0)) and not whole(1).is_below(slot.limit())
  }

  prove every slot in slots { slot.start.value().is_below(slot.limit()) } by {
    rational.adding_increases(slot.start.value(), slot.share.value())
  }

  prove every i, slot in slots { not slot.start.value().is_below(whole(0)) } by {
    ends_rise(slots, 0, i)
  }

  prove every i, slot in slots { not whole(1).is_below(slot.limit()) } by {
    ends_rise(slots, i + 1, slots.size)
  }

  prove every j in 0..slots.size {
    every i in 0..j { not slots[j].start.value().is_below(slots[i].limit()) }
  } by {
    ends_rise(slots, i + 1, j)
  }
}

proof fn ends_rise<T: Owned + Copy>(slots: [Slot<T>], i: Int, j: Int) {
  require are_end_to_end(slots), 0 <= i <= j <= slots.size
  decreases j
  claim not end_of(slots[..j]).is_below(end_of(slots[..i]))

  if i < j {
    ends_rise(slots, i, j - 1)
    rational.adding_increases(slots[j - 1].start.value(), slots[j - 1].share.value())
  }
}
