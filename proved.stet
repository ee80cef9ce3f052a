// Laws about several calls. This file is only here for its proofs, and users can't import it.

import ./cycles { Pattern, Sound, Span, times_listed }

pub proof fn no_beginning_is_doubled(pattern: Pattern<Int>, first: Span, second: Span) {
  require first.end == second.start
  claim every a in pattern.beginnings(first) {
    every b in pattern.beginnings(second) { a.whole != b.whole }
  }
}

// Each value and full extent is listed as often by the two queries as by the one.
pub proof fn adjoining_spans_have_the_beginnings_of_their_union(
  pattern: Pattern<Int>,
  first: Span,
  second: Span,
  union: Span,
) {
  require first.end == second.start, union.start == first.start, union.end == second.end
  claim every sound: Sound<Int> {
    times_listed(pattern.beginnings(first), sound) + times_listed(pattern.beginnings(second), sound)
      == times_listed(pattern.beginnings(union), sound)
  }

  first.end.equals_by_value(second.start)
  union.start.equals_by_value(first.start)
  union.end.equals_by_value(second.end)
}

pub proof fn reversing_twice_restores(pattern: Pattern<Int>, span: Span) {
  claim identical(pattern.reversed().reversed(), pattern)
  claim pattern.reversed().reversed().query(span) == pattern.query(span)
}
