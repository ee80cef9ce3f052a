#!/bin/sh
# Releases a program that adds this package, as a user would. Nothing inside the package can show
# what a user's release has to prove.
set -eu

package=$PWD
scratch=$(mktemp -d)
trap 'rm -rf "$scratch"' EXIT

cd "$scratch"
stet new user tool empty
cd user
stet add "$package" local/cycles

cat > src/main.stet <<'END'
import local/cycles { Span }

data Move { ease: fn(F64) -> F64 }

fn linear(x: F64) -> F64 { x }

fn count_events<T: Owned + Copy>(value: T) -> Int {
  cycles.steps([value, value]).query(Span.cycle(0)).size
}

// A bare rhythm, an animation, and a pattern of patterns.
fn main() {
  counts = [count_events(()), count_events(Move { ease: linear }), count_events(cycles.repeat(1))]
  Console.print("{counts}")
}
END

stet release
test "$(out/main)" = "[2, 2, 2]"
