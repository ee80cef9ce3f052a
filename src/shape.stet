// What's true of how every pattern is put together. Nothing here runs.

part of cycles

spec fn Node.voice_count(self) -> Int {
  match self {
    :repeated(_) => 1
    :stacked(layers) => layer_voices(layers)
    :divided(slots) => slot_voices(slots)
    :retimed(_, inner) | :reversed(inner) => inner.voices.value()
    :varied(variation) => variation.changed.voices.value() + variation.usual.voices.value()
  }
}

spec fn layer_voices<T: Owned + Copy>(layers: [Pattern<T>]) -> Int {
  layers.sum(layer => layer.voices.value())
}

spec fn slot_voices<T: Owned + Copy>(slots: [Slot<T>]) -> Int {
  slots.sum(slot => slot.item.voices.value())
}

spec fn Slot.limit(self) -> Rational { @start.value().plus(@share.value()) }

spec fn end_of<T: Owned + Copy>(slots: [Slot<T>]) -> Rational {
  if slots.is_empty() { whole(0) } else { slots[slots.size - 1].limit() }
}

// Each slot's time and voices start where those of the one before it stop.
spec fn are_end_to_end<T: Owned + Copy>(slots: [Slot<T>]) -> Bool {
  every i, slot in slots {
    slot.start.value() == end_of(slots[..i])
      and slot.voices_before.value() == slot_voices(slots[..i])
  }
}

spec fn fill_a_cycle<T: Owned + Copy>(slots: [Slot<T>]) -> Bool {
  are_end_to_end(slots) and (slots.is_empty() or end_of(slots) == whole(1))
}

spec fn total_weight<T: Owned + Copy>(items: [(Positive, Pattern<T>)]) -> Rational {
  claim if items.is_empty() { result == whole(0) } else { result.top > 0 }

  (weight, _) = items.last() else return whole(0)
  earlier = total_weight(items[..items.size - 1])
  proof rational.positives_add_up(earlier, weight.value())
  earlier.plus(weight.value())
}
