// Laws about several calls. This file is only here for its proofs, and users can't import it.

import ./cycles { Fraction, Pattern, Span }

pub proof fn no_beginning_is_doubled(pattern: Pattern<Int>, first: Span, second: Span) {
  require first.end == second.start
  claim every a in pattern.beginnings(first) {
    every b in pattern.beginnings(second) { a.whole != b.whole }
  }
}

pub proof fn reversing_twice_restores(pattern: Pattern<Int>, span: Span) {
  claim identical(pattern.reversed().reversed(), pattern)
  claim pattern.reversed().reversed().query(span) == pattern.query(span)
}
