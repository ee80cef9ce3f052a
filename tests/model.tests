// A slow, plain version of the package, which shares none of its code. It works the other way
// round: it asks each item for events in the item's own time, and then moves those events.

import cycles { Batch, Event, Span }
import random
import ./ratio { Ratio, less, minus, over, plus, ratio, times }
import ./recipes { Recipe, Scale, build, random_recipe, random_times }

data Arc { from: Ratio, to: Ratio }

fn Arc.cycle(n: Ratio) -> Arc { Arc { from: n, to: plus(n, ratio(1)) } }

fn Arc.cycles(self) -> List<Ratio> {
  var touched = List<Ratio>(), n = @from.floor()
  while less(n, @to) {
    touched.push(n)
    n = plus(n, ratio(1))
  }

  touched
}

fn Arc.within(self, outer: Arc) -> Arc {
  Arc {
    from: if less(@from, outer.from) { outer.from } else { @from },
    to: if less(outer.to, @to) { outer.to } else { @to },
  }
}

// Scales time so that the arc `source` lands on `target`, which may run backward.
fn Arc.moved(self, source: Arc, target: Arc) -> Arc {
  scale = over(minus(target.to, target.from), minus(source.to, source.from))
  from = plus(target.from, times(minus(@from, source.from), scale))
  to = plus(target.from, times(minus(@to, source.from), scale))
  if less(to, from) { Arc { from: to, to: from } } else { Arc { from, to } }
}

fn Arc.span(self) -> Span { Span(@from.fraction(), @to.fraction()) }

// `path` says which item was taken at each choice on the way down to the note.
data Sound { value: Int, whole: Arc, part: Arc, path: List<Int> }

fn play(recipe: Recipe, arc: Arc, path: List<Int>) -> List<Sound> {
  if not less(arc.from, arc.to) { return [] }

  first = Arc.cycle(ratio(0))
  match recipe {
    :note(value) => arc.cycles()
      .map(n => Sound { value, whole: Arc.cycle(n), part: arc.within(Arc.cycle(n)), path })
    :rest => []
    :stack(layers) =>
      List.filled_by(layers.size, i => play(layers[i], arc, path + [i])).flat_map(sounds => sounds)
    :sequence(items) => play(:weighted(items.map(item => (ratio(1), item))), arc, path)
    :weighted(items) => arc.cycles().flat_map(n => play_slots(items, n, arc, path))
    :alternate(items) if items.is_empty() => []
    :alternate(items) => arc.cycles().flat_map(n => {
      turn = n.remainder(items.size)
      own = Arc.cycle(over(n, ratio(items.size)).floor())
      play_moved(items[turn], own, Arc.cycle(n), arc.within(Arc.cycle(n)), path + [turn])
    })
    :fast(factor, inner) => play_moved(inner, Arc { from: ratio(0), to: factor }, first, arc, path)
    :slow(factor, inner) => play_moved(inner, first, Arc { from: ratio(0), to: factor }, arc, path)
    :early(shift, inner) =>
      play_moved(inner, Arc { from: shift, to: plus(shift, ratio(1)) }, first, arc, path)
    :late(shift, inner) =>
      play_moved(inner, first, Arc { from: shift, to: plus(shift, ratio(1)) }, arc, path)
    :reversed(inner) => arc.cycles().flat_map(n => {
      backward = Arc { from: plus(n, ratio(1)), to: n }
      play_moved(inner, Arc.cycle(n), backward, arc.within(Arc.cycle(n)), path)
    })
    :negated(inner) => play(inner, arc, path).map(sound => Sound { ..sound, value: -sound.value })
    :kept(parity, inner) =>
      play(inner, arc, path).filter(sound => sound.value.floor_mod(2) == parity)
    :masked(main, second) =>
      play(main, arc, path).filter(sound => not met_by(sound, second).is_empty())
    :opposite_masked(main, second) =>
      play(main, arc, path).filter(sound => met_by(sound, second).is_empty())
    :combined(main, second, fallback) => play(main, arc, path).flat_map(sound => {
      var met = met_by(sound, second).map(other => (other.value, other.path))
      if met.is_empty() and fallback is some(value) { met.push((value, [])) }
      met.map(((value, layer)) => Sound {
        ..sound,
        value: 3 * sound.value + value,
        path: sound.path + layer,
      })
    })
    :varied(period, including, changed, usual) => arc.cycles().flat_map(n => {
      part = arc.within(Arc.cycle(n))
      if minus(n, ratio(including)).remainder(period) == 0 {
        play(changed, part, path + [0])
      } else {
        play(usual, part, path + [1])
      }
    })
  }
}

// Plays the second for a while from where the sound starts, and takes what's visible at once.
fn met_by(sound: Sound, second: Recipe) -> List<Sound> {
  from = sound.whole.from
  play(second, Arc { from, to: plus(from, ratio(1, 16)) }, []).filter(met => met.part.from == from)
}

fn play_slots(items: [(Ratio, Recipe)], n: Ratio, arc: Arc, path: List<Int>) -> List<Sound> {
  var total = ratio(0)
  for (weight, _) in items { total = plus(total, weight) }

  var sounds = List<Sound>(), used = times(n, total)
  for i, (weight, item) in items {
    slot = Arc { from: over(used, total), to: over(plus(used, weight), total) }
    sounds.append(play_moved(item, Arc.cycle(n), slot, arc.within(slot), path + [i]))
    used = plus(used, weight)
  }

  sounds
}

// Plays a recipe so that its own time `source` is heard at `target`.
fn play_moved(recipe: Recipe, source: Arc, target: Arc, arc: Arc, path: List<Int>) -> List<Sound> {
  if not less(arc.from, arc.to) { return [] }

  play(recipe, arc.moved(target, source), path).map(sound => Sound {
    ..sound,
    whole: sound.whole.moved(source, target),
    part: sound.part.moved(source, target),
  })
}

fn joined_sounds(recipe: Recipe, arc: Arc) -> List<Sound> {
  var pieces = play(recipe, arc, [])
  pieces.sort_by(piece => piece.path[..])
  pieces.sort_with((a, b) => less(a.part.from, b.part.from))

  var sounds = List<Sound>()
  for piece in pieces {
    match sounds.find_where(
      sound => (sound.path, sound.whole, sound.part.to)
        == (piece.path, piece.whole, piece.part.from)
    ) {
      some(at) => sounds[at].part.to = piece.part.to
      none => sounds.push(piece)
    }
  }

  sounds
}

fn Sound.event(self) -> Event<Int> {
  Event { value: @value, whole: @whole.span(), part: @part.span() }
}

fn expected_events(recipe: Recipe, arc: Arc) -> List<Event<Int>> {
  joined_sounds(recipe, arc).map(sound => sound.event())
}

// Plays the whole arc, and then takes a chord at a time until one doesn't fit.
fn expected_batch(recipe: Recipe, arc: Arc, limit: Int) -> Batch<Int> {
  begun = joined_sounds(recipe, arc).filter(sound => sound.part.from == sound.whole.from)
  var given = List<Sound>()
  for chord in begun.chunks_by(sound => sound.whole.from) {
    from = chord[0].whole.from
    if given.size + chord.size > limit and from != arc.from {
      played = Arc { from: arc.from, to: from }
      return Batch {
        events: given.map(sound => Sound { ..sound, part: sound.part.within(played) }.event()),
        remainder: Arc { from, to: arc.to }.span(),
      }
    }

    given.extend(chord)
  }

  Batch { events: given.map(sound => sound.event()), remainder: none }
}

test "a query gives the model's events, in the model's order" (seed: Int) {
  scale = each(Scale.all)
  var rng = random.new(seed)
  for _ in 0..10 {
    recipe = random_recipe(edit rng, scale)
    (from, _, to) = random_times(edit rng, scale)
    arc = Arc { from, to }

    // The recipe and the arc are here so that a failure shows them.
    expect (recipe, arc, build(recipe).query(arc.span()))
      == (recipe, arc, expected_events(recipe, arc))
  }
}

test "a batch has the model's events and remainder" (seed: Int) {
  scale = each(Scale.all)
  var rng = random.new(seed)
  for _ in 0..5 {
    recipe = random_recipe(edit rng, scale)
    (from, _, to) = random_times(edit rng, scale)
    (arc, limit) = (Arc { from, to }, 1 + rng.below(6))
    expect (recipe, arc, limit, build(recipe).batch(arc.span(), limit))
      == (recipe, arc, limit, expected_batch(recipe, arc, limit))
  }
}

test "a period or a chosen cycle at either end of an Int gives the model's events" {
  (least, most) = (Int.min_value(), Int.max_value())
  period = each(2, most - 1, most)
  including = each(least, least + 1, -1, most - 1, most)
  recipe = Recipe.varied(period, including, :note(1), :note(2))
  for rounds in -2..=2 {
    changed = plus(ratio(including), times(ratio(period), ratio(rounds)))
    arc = Arc { from: minus(changed, ratio(1, 2)), to: plus(changed, ratio(3, 2)) }
    events = build(recipe).query(arc.span())
    expect events == expected_events(recipe, arc)
    expect events.map(event => event.value) == [2, 1, 2]
  }
}
