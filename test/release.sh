#!/bin/sh
# Releases a program that adds this package, as a user would. Nothing inside the package can show
# what a user's release has to prove.
set -eu

. test/user_project.inc

cat > src/main.stet <<'END'
import local/cycles { Fraction, Positive, Span }

data Move { ease: fn(F64) -> F64 }

fn linear(x: F64) -> F64 { x }

// This reaches each of the package's generic functions.
fn count_events<T: Owned + Copy>(value: T) -> Int {
  pair = cycles.steps([value, value])
  turns = cycles.alternate([pair, cycles.repeat(value)])
  bar = cycles.weighted([(Positive("3"), cycles.sequence([turns])), (Positive("1"), pair)])
  tune = cycles.stack([bar, cycles.silence()])
    .fast("2")
    .slow("4")
    .early("1/8")
    .late("1/8")
    .every_nth(3, usual => usual.reversed())
    .map(same => same)
    .combine(pair, (own, _) => own)
    .combine_or(pair, (own, _) => own, fallback: value)
    .mask(pair)
    .opposite_mask(pair.keep(_ => false))
  span = Span(Fraction(0), Fraction(1))
  tune.beginnings(span).size + tune.batch(span, 1).events.size
}

// This reaches the rest.
fn describe(text: Str) -> Text {
  time = Fraction.parse(text) else return ""
  span = Span.between(time.floor().neg(), time.add(time).sub("1").mul(time).div("3"))
  both = span.overlap(Span.cycle(0)) else return "{span.duration()} {span.has(time)}"
  "{both} {time.terms()} {time.to_int() else 0} {time.to_float() else 0.0} {time.is_zero()}"
}

// A bare rhythm, an animation, and a pattern of patterns.
fn main() {
  counts = [count_events(()), count_events(Move { ease: linear }), count_events(cycles.repeat(1))]
  Console.print("{counts} {cycles.repeat(1).query(Span.cycle(0))}")
  for text in Env.args() { Console.print(describe("{text}")) }
}
END

stet release
test "$(out/main)" = "[3, 3, 3] [1 0..1]"

# A proof can fail for one type and pass for another. If the release proves nothing, then no type
# can make it fail. Its report starts by saying how much it proved.
head -n 1 out/main.report | grep "has no proved claims"

# Any claim of the user's makes the release prove some of the package's again, for the user's types.
# That takes over a minute, so it's left to slow/release_with_claim.sh.
[ "${1:-}" = --with-claim ] || exit 0
volume_with "$unrelated_claim" >> src/main.stet
stet release

# A claim on a function that queries may need more of them.
awk '{ print } /^fn count_events/ { print "  claim result >= 0\n" }' src/main.stet > claimed
mv claimed src/main.stet
stet release
test "$(out/main)" = "[3, 3, 3] [1 0..1]"
