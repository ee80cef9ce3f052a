// Random descriptions of patterns, which both the package and the model can play.

import cycles { Pattern, Positive }
import random { Rng }
import ./ratio { Ratio, less, over, plus, ratio, times }

pub type Recipe =
  | note(Int)
  | rest
  | stack(List<Recipe>)
  | sequence(List<Recipe>)
  | weighted(List<(Ratio, Recipe)>)
  | alternate(List<Recipe>)
  | fast(Ratio, Recipe)
  | slow(Ratio, Recipe)
  | early(Ratio, Recipe)
  | late(Ratio, Recipe)
  | reversed(Recipe)
  | negated(Recipe)
  | kept(Int, Recipe)  // Only the values that leave this remainder when they're halved.
  | masked(Recipe, Recipe)
  | opposite_masked(Recipe, Recipe)
  | combined(Recipe, Recipe, Int?)    // The main pattern, the second and a fallback.
  | varied(Int, Int, Recipe, Recipe)  // The period, a cycle that's changed, changed and usual.

// A small recipe has only small numbers. An extreme one also has empty lists, and numbers that are
// near the ends of an Int or far beyond them.
pub type Scale = small | extreme

fn goes_far(edit rng: Rng, scale: Scale) -> Bool { scale == :extreme and rng.chance(0.5) }

// There are few of these, so that a distant span often meets a rare variation.
fn huge(edit rng: Rng) -> Ratio {
  largest = ratio(Int.max_value())
  [largest, plus(largest, largest), times(largest, largest)][rng.below(3)]
}

pub fn random_time(edit rng: Rng, scale: Scale) -> Ratio {
  time = ratio(rng.below(17) - 8, 1 + rng.below(4))
  if not goes_far(edit rng, scale) { return time }

  offset = if rng.chance(0.7) { huge(edit rng) } else { over(ratio(1), huge(edit rng)) }
  plus(time, times(offset, ratio(if rng.chance(0.5) { 1 } else { -1 })))
}

// The speed is always moderate, though its terms may be huge.
pub fn random_speed(edit rng: Rng, scale: Scale) -> Ratio {
  speed = ratio(1 + rng.below(3), 1 + rng.below(4))
  if goes_far(edit rng, scale) { plus(speed, over(ratio(1), huge(edit rng))) } else { speed }
}

fn random_weight(edit rng: Rng, scale: Scale) -> Ratio {
  if scale == :small { return ratio(1 + rng.below(3)) }
  if rng.chance(0.2) { huge(edit rng) } else { random_speed(edit rng, scale) }
}

// Three times in order, which may be equal. They're within a few cycles of each other.
pub fn random_times(edit rng: Rng, scale: Scale) -> (Ratio, Ratio, Ratio) {
  base = if scale == :small { ratio(0) } else { random_time(edit rng, scale) }
  var chosen = List.filled_by(3, _ => plus(base, random_time(edit rng, :small)))
  chosen.sort_with((a, b) => less(a, b))
  (chosen[0], chosen[1], chosen[2])
}

// There are only two notes, so that layers often have events that look alike.
pub fn random_recipe(edit rng: Rng, scale: Scale, depth: Int = 5) -> Recipe {
  if depth == 0 {
    return if rng.chance(0.1) { :rest } else { :note(1 + rng.below(2)) }
  }

  if goes_far(edit rng, scale) and rng.chance(0.2) {
    // The query comes down to a tiny piece of one cycle, which may be full of events.
    factor = huge(edit rng)
    inner = random_recipe(edit rng, scale, depth - 1)
    return :slow(
      factor,
      if rng.chance(0.3) { inner } else { around(:fast(factor, inner), edit rng) },
    )
  }

  inner = random_recipe(edit rng, scale, depth - 1)
  match rng.below(16) {
    0 => :stack(among_others(inner, edit rng, scale, depth))
    1 => :sequence(among_others(inner, edit rng, scale, depth))
    2 => :weighted(
      among_others(inner, edit rng, scale, depth)
        .map(item => (random_weight(edit rng, scale), item))
    )
    3 => :alternate(among_others(inner, edit rng, scale, depth))
    4 => :fast(random_speed(edit rng, scale), inner)
    5 => :slow(ratio(1 + rng.below(5), 1 + rng.below(2)), inner)
    6 => :early(random_time(edit rng, scale), inner)
    7 => :late(random_time(edit rng, scale), inner)
    8 => :reversed(inner)
    9 => :negated(inner)
    10 => :kept(rng.below(2), inner)
    11 => :masked(inner, random_second(edit rng, scale, depth))
    12 => :opposite_masked(inner, random_second(edit rng, scale, depth))
    13 => :combined(inner, random_second(edit rng, scale, depth), none)
    14 => :combined(inner, random_second(edit rng, scale, depth), rng.below(3))
    else => {
      changed = if rng.chance(0.5) {
        Recipe.reversed(inner)
      } else {
        random_recipe(edit rng, scale, depth - 1)
      }

      :varied(random_period(edit rng, scale), random_cycle(edit rng, scale), changed, inner)
    }
  }
}

// It often has rests, so that some events meet nothing.
pub fn random_second(edit rng: Rng, scale: Scale, depth: Int = 5) -> Recipe {
  second = random_recipe(edit rng, scale, rng.below(depth))
  if rng.chance(0.5) {
    second
  } else {
    :late(random_time(edit rng, scale), :sequence([second, :rest]))
  }
}

fn around(inner: Recipe, edit rng: Rng) -> Recipe {
  match rng.below(3) {
    0 => :reversed(inner)
    1 => :sequence([inner, :reversed(inner)])
    else => :varied(2, 0, :reversed(inner), inner)
  }
}

fn random_period(edit rng: Rng, scale: Scale) -> Int {
  if goes_far(edit rng, scale) { Int.max_value() - rng.below(3) } else { 1 + rng.below(4) }
}

fn random_cycle(edit rng: Rng, scale: Scale) -> Int {
  if not goes_far(edit rng, scale) { return rng.below(7) - 3 }
  if rng.chance(0.5) { Int.max_value() - rng.below(3) } else { Int.min_value() + rng.below(3) }
}

fn among_others(item: Recipe, edit rng: Rng, scale: Scale, depth: Int) -> List<Recipe> {
  if scale == :extreme and rng.chance(0.1) { return [] }

  var items = List.filled_by(rng.below(3), _ => random_recipe(edit rng, scale, rng.below(depth)))
  items.insert(rng.below(items.size + 1), item)
  items
}

pub fn build(recipe: Recipe) -> Pattern<Int> {
  match recipe {
    :note(value) => cycles.repeat(value)
    :rest => cycles.silence()
    :stack(layers) => cycles.stack(layers.map(build))
    :sequence(items) => cycles.sequence(items.map(build))
    :weighted(items) =>
      cycles.weighted(items.map(((weight, item)) => (Positive(weight.fraction()), build(item))))
    :alternate(items) => cycles.alternate(items.map(build))
    :fast(factor, inner) => build(inner).fast(factor.fraction())
    :slow(factor, inner) => build(inner).slow(factor.fraction())
    :early(shift, inner) => build(inner).early(shift.fraction())
    :late(shift, inner) => build(inner).late(shift.fraction())
    :reversed(inner) => build(inner).reversed()
    :negated(inner) => build(inner).map(value => -value)
    :kept(parity, inner) => build(inner).keep(value => value.floor_mod(2) == parity)
    :masked(main, second) => build(main).mask(build(second))
    :opposite_masked(main, second) => build(main).opposite_mask(build(second))
    :combined(main, second, none) => build(main).combine(build(second), (a, b) => 3 * a + b)
    :combined(main, second, some(fallback)) =>
      build(main).combine_or(build(second), (a, b) => 3 * a + b, fallback)
    :varied(period, including, changed, usual) =>
      build(usual).every_nth(period, _ => build(changed), including)
  }
}
