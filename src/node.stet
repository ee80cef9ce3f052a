// The kinds of pattern, and how one is put together from its parts.

part of cycles

type Node<T: Owned + Copy> =
  | repeated(T)
  | stacked(List<Pattern<T>>)
  | divided(List<Slot<T>>)
  | retimed(Grid, Pattern<T>)
  | reversed(Pattern<T>)
  | varied(Variation<T>)
  | masked(Mask<T>)
  | combined(Combination<T>)

// Plays the events of `main` that meet something in `second`, or just the others. The second's
// values don't matter, and have been replaced so that their type needn't be known.
type Mask<T: Owned + Copy> { main: Pattern<T>, second: Pattern<Int>, is_opposite: Bool }

fn from_node<T: Owned + Copy>(take node: Node<T>) -> Pattern<T> {
  proved require if node is :reversed(inner) { inner.node is not :reversed(..) }
  proved require node.has_one_timing()
  proved require if node is :divided(slots) { fill_a_cycle(slots) }

  Pattern { voices: node.voices(), node: Frozen.of(node) }
}

fn Node.voices(self) -> Integer {
  proved require if self is :divided(slots) { fill_a_cycle(slots) }
  claim result.value() == @voice_count() and result.value() >= 0

  match self {
    :repeated(_) => Integer(1)
    :stacked(layers) => total_voices(layers)
    :divided(slots) => voices_in(slots)
    :retimed(_, inner) | :reversed(inner) => inner.voices
    :varied(variation) => variation.changed.voices.add(variation.usual.voices)
    :masked(mask) => mask.main.voices
    :combined(combination) => Integer(combination.cells.size)
  }
}

fn total_voices<T: Owned + Copy>(patterns: [Pattern<T>]) -> Integer {
  claim result.value() == layer_voices(patterns)

  var total = Integer(0)
  for pattern in patterns { total = total.add(pattern.voices) }
  total
}

// Such a pattern has no events, however it's timed, so it can be skipped.
fn Pattern.holds_no_value(self) -> Bool {
  claim result == (@voices.value() == 0)

  @voices == Integer(0)
}

// The same arrangement, with each part that gives it values changed. A `repeat` and a combination
// hold their values themselves, so they're left to the caller.
//
// Only the proof asks `keeps_voices`, which says whether each part keeps its number of voices. It's
// a function because the proof is made again for each function that's passed, but not for each
// Bool.
inline fn Pattern.with_parts<T: Owned + Copy, U: Owned + Copy, E>(
  self,
  change: fn(Pattern<T>) -> Pattern<U> fails E,
  keeps_voices: pure fn() -> Bool,
) -> Pattern<U> fails E {
  claim if succeeds and keeps_voices() { result.voices.value() == @voices.value() }

  node: Node<U> = match @node {
    :stacked(layers) => {
      var changed = List<Pattern<U>>()
      for at, layer in layers {
        invariant if keeps_voices() { layer_voices(changed) == layer_voices(layers[..at]) }

        changed.push(change(layer))
      }

      :stacked(changed)
    }
    :divided(slots) => {
      var changed = List<Slot<U>>()
      for at, Slot { start, share, item, .. } in slots {
        invariant changed.size == at
          and are_end_to_end(changed)
          and end_of(changed) == end_of(slots[..at])
        invariant if keeps_voices() { slot_voices(changed) == slot_voices(slots[..at]) }

        add_slot(edit changed, start, share, change(item))
      }

      :divided(changed)
    }
    :retimed(timing, inner) => return change(inner).retimed(timing)
    :reversed(inner) => return change(inner).reversed()
    :varied(Variation { start, period, changed, usual }) =>
      :varied(Variation { start, period, changed: change(changed), usual: change(usual) })
    :masked(Mask { main, second, is_opposite }) =>
      :masked(Mask { main: change(main), second: copy second, is_opposite })
    :repeated(_) | :combined(_) => panic("its values aren't in its parts")
  }

  from_node(node)
}

fn Pattern.retimed(self, grid: Grid) -> Pattern<T> {
  claim result.retimes(self, grid.value()) by { timeline.unchanged_nests(grid.value()) }

  // Timings are combined, so that a live tool can adjust a pattern forever without it growing.
  if @node is :retimed(timing, inner) { inner.on_grid(grid.nest(timing)) } else { @on_grid(grid) }
}

// A timing that changes nothing is dropped, so undoing a change gives back the very same pattern.
fn Pattern.on_grid(self, grid: Grid) -> Pattern<T> {
  proved require @node is not :retimed(..)

  if grid.is_unit() { self } else { from_node(:retimed(copy grid, self)) }
}

// The pattern with its values replaced, for a mask's `second`.
fn Pattern.rhythm(self) -> Pattern<Int> { @map(_ => 0) }
