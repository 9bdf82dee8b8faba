// These sizes go from no items to past three rows, with every overlap of the last row.
const most_items = 50

fn counting(size: Int, first: Int) -> List<F64> { List.filled_by(size, i => F64(first + i)) }

fn each_change() -> Change {
  Change { reverse: each(false, true), negate: each(false, true) }
}

fn plain_change(line: [F64], change: Change) -> List<F64> {
  ordered = if change.reverse { line.reversed() } else { line.list() }
  ordered.map(x => if change.negate { -x } else { x })
}

fn plain_pairs(reals: [F64], imaginaries: [F64]) -> List<F64> {
  List.filled_by(2 * reals.size, i => if i % 2 == 0 { reals[i / 2] } else { imaginaries[i / 2] })
}

test "a line is copied" {
  line = counting(each(0..=most_items), 1)
  change = each_change()
  var out = List.filled(line.size, 0.0)
  copy_line(line, edit out, change)
  expect out == plain_change(line, change)
}

test "pairs are copied" {
  size = each(0..=most_items)
  change = each_change()
  (reals, imaginaries) = (counting(size, 1), counting(size, 101))
  var out = List.filled(2 * size, 0.0)
  copy_pairs(plain_pairs(reals, imaginaries), edit out, change.reverse, change.negate)
  expect out == plain_pairs(
    plain_change(reals, Change { reverse: change.reverse }),
    plain_change(imaginaries, change),
  )
}

test "lines are interleaved, and come apart again" {
  size = each(0, block_size - 20, 2 * block_size - 20) + each(0..=most_items)
  (real_change, imaginary_change) = (each_change(), each_change())
  (reals, imaginaries) = (counting(size, 1), counting(size, 101))
  var pairs = List.filled(2 * size, 0.0), lines = List.filled(2 * size, 0.0)
  interleave(reals, imaginaries, edit pairs, real_change, imaginary_change)
  expect pairs
    == plain_pairs(plain_change(reals, real_change), plain_change(imaginaries, imaginary_change))

  deinterleave(pairs, edit lines[..size], edit lines[size..], real_change, imaginary_change)
  expect lines == reals + imaginaries
}
