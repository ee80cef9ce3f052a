// What's true of how every pattern is put together. Nothing here runs.

part of cycles

// Timings in a row have been combined into one, and dropped if they cancel out.
spec fn Node.has_one_timing(self) -> Bool {
  if self is :retimed(grid, inner) {
    inner.node is not :retimed(..) and grid.value() != timeline.unchanged()
  }
}

spec fn Pattern.timing(self) -> Timing {
  if @node is :retimed(grid, _) { grid.value() } else { timeline.unchanged() }
}

spec fn Pattern.untimed(self) -> Pattern<T> {
  if @node is :retimed(_, inner) { inner } else { self }
}

// Whether this is `original` with its cycles laid on `timing`.
internal spec fn Pattern.retimes(self, original: Pattern<T>, timing: Timing) -> Bool {
  opaque

  @timing() == timing.nest(original.timing()) and identical(@untimed(), original.untimed())
}

internal proof fn opposite_timings_cancel<T: Owned + Copy>(
  original: Pattern<T>,
  changed: Pattern<T>,
  back: Pattern<T>,
  first: Timing,
  second: Timing,
) {
  require changed.retimes(original, first), back.retimes(changed, second)
  require second.nest(first) == timeline.unchanged()
  claim identical(back, original)

  second.nests_either_way(first, original.timing())
  timeline.unchanged_nests(original.timing())
  back.voices.equals_by_value(original.voices)
  if back.node is :retimed(a, _) and original.node is :retimed(b, _) { a.is_known_by_value(b) }
}

spec fn Node.voice_count(self) -> Int {
  match self {
    :repeated(_) => 1
    :stacked(layers) => layer_voices(layers)
    :divided(slots) => slot_voices(slots)
    :retimed(_, inner) | :reversed(inner) => inner.voices.value()
    :varied(variation) => variation.changed.voices.value() + variation.usual.voices.value()
    :masked(mask) => mask.main.voices.value()
    :combined(combination) => combination.cells.size
  }
}

spec fn layer_voices<T: Owned + Copy>(layers: [Pattern<T>]) -> Int {
  layers.sum(layer => layer.voices.value())
}

spec fn slot_voices<T: Owned + Copy>(slots: [Slot<T>]) -> Int {
  slots.sum(slot => slot.item.voices.value())
}

// Whether the pattern has a voice with this number, which plays this value.
spec fn Pattern.has_voice(self, voice: Int, value: T) -> Bool {
  opaque

  match @node {
    :repeated(own) => voice == 0 and identical(own, value)
    :stacked(layers) => layers_have_voice(layers, voice, value)
    :divided(slots) => slots_have_voice(slots, voice, value)
    :retimed(_, inner) | :reversed(inner) => inner.has_voice(voice, value)
    :varied(variation) => variation.has_voice(voice, value)
    :masked(mask) => mask.main.has_voice(voice, value)
    :combined(combination) => combination.holds(voice, value)
  }
}

spec fn layers_have_voice<T: Owned + Copy>(layers: [Pattern<T>], voice: Int, value: T) -> Bool {
  any i, layer in layers { layer.has_voice(voice - layer_voices(layers[..i]), value) }
}

spec fn slots_have_voice<T: Owned + Copy>(slots: [Slot<T>], voice: Int, value: T) -> Bool {
  any slot in slots {
    slot.item.has_voice(voice - slot.voices_before.value(), value)
  }
}

spec fn Variation.has_voice(self, voice: Int, value: T) -> Bool {
  @changed.has_voice(voice, value) or @usual.has_voice(voice - @changed.voices.value(), value)
}

// So joining the pieces of one voice never changes an event's value.
proof fn a_voice_has_one_value<T: Owned + Copy>(pattern: Pattern<T>, voice: Int, a: T, b: T) {
  claim pattern.voice_is_one(voice, a, b)

  unfold pattern.has_voice(voice, a)
  unfold pattern.has_voice(voice, b)
  if pattern.node is :stacked(layers) {
    prove every i, layer in layers {
      layer.voice_is_one(voice - layer_voices(layers[..i]), a, b)
    } by {
      a_voice_has_one_value(layer, voice - layer_voices(layers[..i]), a, b)
    }

    voices_follow_on(layers, layer => layer.voices.value())
  }

  if pattern.node is :divided(slots) {
    prove every slot in slots {
      slot.item.voice_is_one(voice - slot.voices_before.value(), a, b)
    } by {
      a_voice_has_one_value(slot.item, voice - slot.voices_before.value(), a, b)
    }

    voices_follow_on(slots, slot => slot.item.voices.value())
  }

  if pattern.node is :retimed(_, inner) | :reversed(inner) {
    a_voice_has_one_value(inner, voice, a, b)
  }

  if pattern.node is :varied(variation) {
    a_voice_has_one_value(variation.changed, voice, a, b)
    a_voice_has_one_value(variation.usual, voice - variation.changed.voices.value(), a, b)
  }

  if pattern.node is :masked(mask) { a_voice_has_one_value(mask.main, voice, a, b) }
}

proof fn voices_follow_on<P: Exact>(parts: [P], voices: fn(P) -> Int) {
  require every part in parts { voices(part) >= 0 }
  claim every i, part in parts {
    0 <= parts[..i].sum(voices) and parts[..i].sum(voices) + voices(part) <= parts.sum(voices)
  }

  claim every j in 0..parts.size {
    every i in 0..j {
      parts[..i].sum(voices) + voices(parts[i]) <= parts[..j].sum(voices)
    }
  }
}

spec fn Pattern.voice_is_one(self, voice: Int, a: T, b: T) -> Bool {
  (is_a, is_b) = (@has_voice(voice, a), @has_voice(voice, b))
  (if is_a or is_b { 0 <= voice < @voices.value() }) and (if is_a and is_b { identical(a, b) })
}

spec fn Slot.end(self) -> Rational { @start.value().plus(@share.value()) }

spec fn Slot.touches(self, from: Rational, to: Rational) -> Bool {
  from.is_below(@end()) and @start.value().is_below(to)
}

spec fn end_of<T: Owned + Copy>(slots: [Slot<T>]) -> Rational {
  if slots.is_empty() { whole(0) } else { slots[slots.size - 1].end() }
}

// Each slot's time and voices start where those of the one before it stop.
spec fn are_end_to_end<T: Owned + Copy>(slots: [Slot<T>]) -> Bool {
  every i, slot in slots {
    slot.start.value() == end_of(slots[..i])
      and slot.voices_before.value() == slot_voices(slots[..i])
  }
}

spec fn fill_a_cycle<T: Owned + Copy>(slots: [Slot<T>]) -> Bool {
  are_end_to_end(slots) and (slots.is_empty() or end_of(slots) == whole(1))
}

spec fn total_weight<T: Owned + Copy>(items: [(Positive, Pattern<T>)]) -> Rational {
  claim if items.is_empty() { result == whole(0) } else { result.top > 0 }

  (weight, _) = items.last() else return whole(0)
  earlier = total_weight(items[..items.size - 1])
  proof rational.positives_add_up(earlier, weight.value())
  earlier.plus(weight.value())
}

proof fn slots_are_in_order<T: Owned + Copy>(slots: [Slot<T>]) {
  require fill_a_cycle(slots)
  claim every slot in slots { slot.start.value().is_below(slot.end()) }
  claim every j in 0..slots.size {
    every i in 0..j { not slots[j].start.value().is_below(slots[i].end()) }
  }

  claim every slot in slots {
    not slot.start.value().is_below(whole(0)) and not whole(1).is_below(slot.end())
  }

  prove every slot in slots { slot.start.value().is_below(slot.end()) } by {
    rational.adding_increases(slot.start.value(), slot.share.value())
  }

  prove every i, slot in slots { not slot.start.value().is_below(whole(0)) } by {
    ends_rise(slots, 0, i)
  }

  // No slot ends after the last one does.
  prove every i, slot in slots { not whole(1).is_below(slot.end()) } by {
    ends_rise(slots, i + 1, slots.size)
  }

  prove every j in 0..slots.size {
    every i in 0..j { not slots[j].start.value().is_below(slots[i].end()) }
  } by {
    ends_rise(slots, i + 1, j)
  }
}

proof fn ends_rise<T: Owned + Copy>(slots: [Slot<T>], i: Int, j: Int) {
  require are_end_to_end(slots), 0 <= i <= j <= slots.size
  decreases j
  claim not end_of(slots[..j]).is_below(end_of(slots[..i]))

  if i < j {
    ends_rise(slots, i, j - 1)
    rational.adding_increases(slots[j - 1].start.value(), slots[j - 1].share.value())
  }
}
