// Random descriptions of patterns, which both the package and the model can play.

import cycles { Pattern, Positive }
import random { Rng }
import ./ratio { Ratio, less, ratio }

pub type Recipe =
  | note(Int)
  | rest
  | stack(List<Recipe>)
  | sequence(List<Recipe>)
  | weighted(List<(Ratio, Recipe)>)
  | alternate(List<Recipe>)
  | fast(Ratio, Recipe)
  | slow(Ratio, Recipe)
  | early(Ratio, Recipe)
  | late(Ratio, Recipe)
  | reversed(Recipe)
  | negated(Recipe)
  | varied(Int, Int, Recipe, Recipe)  // The period, a cycle that's changed, changed and usual.

pub fn random_time(edit rng: Rng) -> Ratio { ratio(rng.below(17) - 8, 1 + rng.below(4)) }
pub fn random_speed(edit rng: Rng) -> Ratio { ratio(1 + rng.below(3), 1 + rng.below(4)) }

// Three times in order, which may be equal.
pub fn random_times(edit rng: Rng) -> (Ratio, Ratio, Ratio) {
  var times = List.filled_by(3, _ => random_time(edit rng))
  times.sort_with((a, b) => less(a, b))
  (times[0], times[1], times[2])
}

// There are only two notes, so that layers often have events that look alike.
pub fn random_recipe(edit rng: Rng, depth: Int = 5) -> Recipe {
  if depth == 0 {
    return if rng.chance(0.1) { :rest } else { :note(1 + rng.below(2)) }
  }

  inner = random_recipe(edit rng, depth - 1)
  match rng.below(11) {
    0 => :stack(among_others(inner, edit rng, depth))
    1 => :sequence(among_others(inner, edit rng, depth))
    2 => :weighted(
      among_others(inner, edit rng, depth).map(item => (ratio(1 + rng.below(3)), item))
    )
    3 => :alternate(among_others(inner, edit rng, depth))
    4 => :fast(random_speed(edit rng), inner)
    5 => :slow(ratio(1 + rng.below(5), 1 + rng.below(2)), inner)
    6 => :early(random_time(edit rng), inner)
    7 => :late(random_time(edit rng), inner)
    8 => :reversed(inner)
    9 => :negated(inner)
    else => {
      changed = if rng.chance(0.5) {
        Recipe.reversed(inner)
      } else {
        random_recipe(edit rng, depth - 1)
      }

      :varied(1 + rng.below(4), rng.below(7) - 3, changed, inner)
    }
  }
}

fn among_others(item: Recipe, edit rng: Rng, depth: Int) -> List<Recipe> {
  var items = List.filled_by(rng.below(3), _ => random_recipe(edit rng, rng.below(depth)))
  items.insert(rng.below(items.size + 1), item)
  items
}

pub fn build(recipe: Recipe) -> Pattern<Int> {
  match recipe {
    :note(value) => cycles.repeat(value)
    :rest => cycles.silence()
    :stack(layers) => cycles.stack(layers.map(build))
    :sequence(items) => cycles.sequence(items.map(build))
    :weighted(items) =>
      cycles.weighted(items.map(((weight, item)) => (Positive(weight.fraction()), build(item))))
    :alternate(items) => cycles.alternate(items.map(build))
    :fast(factor, inner) => build(inner).fast(factor.fraction())
    :slow(factor, inner) => build(inner).slow(factor.fraction())
    :early(shift, inner) => build(inner).early(shift.fraction())
    :late(shift, inner) => build(inner).late(shift.fraction())
    :reversed(inner) => build(inner).reversed()
    :negated(inner) => build(inner).map(value => -value)
    :varied(period, including, changed, usual) =>
      build(usual).every_nth(period, _ => build(changed), including)
  }
}
