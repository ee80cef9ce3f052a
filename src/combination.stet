// Builds the table of values that a combination plays.

part of cycles

// A closure can't be stored, so the user's function has been worked out as a table. `main` plays
// the numbers of its rows, and `second` those of its columns. One more column, the last, is for an
// event that meets nothing. The cells are listed row by row, and each is a voice. An empty one is a
// rest.
type Combination<T: Owned + Copy> {
  main: Pattern<Int>,
  second: Pattern<Int>,
  rows: Size,
  columns: Size,
  cells: List<T?>,
}

fn Pattern.combined<T: Owned + Copy, U: Owned + Copy, V: Owned + Copy, E>(
  self,
  second: Pattern<U>,
  join: fn(T, U) -> V fails E,
  fallback: U?,
) -> Pattern<V> fails E {
  (main, own_values) = @numbered()
  (other, other_values) = second.numbered()
  var cells = List<V?>()
  for own in own_values {
    for met in other_values { cells.push(some(join(own, met))) }
    cells.push(fallback.map(met => join(own, met)))
  }

  (rows, columns) = (own_values.size, other_values.size + 1)
  Combination { main, second: other, rows, columns, cells }.into_pattern()
}

// Lists the pattern's values, and replaces each with its place in the list.
fn Pattern.numbered(self) -> (Pattern<Int>, List<T>) {
  var values = List<T>()
  numbers = @map(value => {
    values.push(value)
    values.size - 1
  })

  (numbers, values)
}

// A table with no values becomes silence, which a query skips.
fn Combination.into_pattern(take self) -> Pattern<T> {
  if @cells.all(cell => cell is none) { silence() } else { from_node(:combined(self)) }
}

fn Combination.map<T: Owned + Copy, U: Owned + Copy, E>(
  self,
  change: fn(T) -> U fails E,
) -> Pattern<U> fails E {
  Combination { main, second, rows, columns, cells } = self
  mapped = cells.map(cell => cell.map(value => change(value)))
  from_node(:combined(Combination {
    main: copy main,
    second: copy second,
    rows,
    columns,
    cells: mapped,
  }))
}

// The rows that have no value left are taken out of the main pattern, so that a query skips them.
fn Combination.keep<T: Owned + Copy, E>(self, passes: fn(T) -> Bool fails E) -> Pattern<T> fails E {
  cells = @cells.map(cell => if cell is some(value) and passes(value) { cell } else { none })
  has_value = cells.chunks(@columns).map(row => row.any(cell => cell is not none))
  Combination { ..self, main: @main.keep(row => has_value[row]), cells }.into_pattern()
}
