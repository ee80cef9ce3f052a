#!/bin/sh
# Shows when a user's release proves the package's claims again, which is rule 7 of NOTES.md.
#
# A report doesn't count all that was proved. So this also makes one of the package's claims false,
# and sees which releases notice.
set -eu

. test/user_project.inc

# Releases a program in which `volume` begins with the line $1, and `show` prints $shown.
release_with() {
  cat > src/main.stet <<END
import local/cycles { Span }
$(volume_with "$1")

fn show() { Console.print("{$shown}") }

fn main() {
  show()
  Console.print("{volume(Env.args().size)}")
}
END

  began=$(date +%s) status=0
  stet release > ../printed 2>&1 || status=$?
  cat ../printed
  echo "With '$1', the release took $(($(date +%s) - began)) s."
  return $status
}

shown="cycles.steps([1, 2]).query(Span.cycle(0))"
release_with "$unrelated_claim"
head -n 1 out/main.report | grep "proved 1 claim "

# The false claim says that no span is empty.
false_claim="  claim @has_time()"
mkdir ../spoiled
cp -R "$package/package.stet" "$package/cycles.stet" "$package/src" ../spoiled
sed "/^pub type Span /s/\$/\\n$false_claim/" "$package/src/span.stet" > ../spoiled/src/span.stet
false_line=$(grep -nxF "$false_claim" ../spoiled/src/span.stet | cut -d: -f1)
stet add ../spoiled local/cycles
shown="Span(cycles.Fraction(0), cycles.Fraction(Env.args().size))"

release_with "// There's no claim."
release_with "tested $unrelated_claim"
if release_with "$unrelated_claim"; then
  echo "An unrelated claim no longer proves the package's, so correct rule 7 and README.md."
  exit 1
fi

grep "^deps/local.cycles/src/span.stet:$false_line: " ../printed
