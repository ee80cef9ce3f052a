// Endless repeating patterns of any value, queried over spans of exact fractional time.

pub module

import ./src/fraction
import ./src/span

pub type Fraction = fraction.Fraction

// A fraction above zero. `Positive.of(x)` returns none for any other.
pub type Positive = fraction.Positive

pub type Span = span.Span
