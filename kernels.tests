import ./tests/samples { bits }

// These sizes go from no items to past three rows, with every overlap of the last row.
const most_items = 50

// A loop's rows begin at different places, depending on this hint.
fn each_alignment_hint() -> Int { each(0, 1, 2, 15, 22) }

// Each number is different, and some are zeros, whose sign `==` wouldn't see.
fn counting(size: Int, first: Int) -> List<F64> {
  List.filled_by(size, i => if i == 3 { 0.0 } else if i == 6 { -0.0 } else { F64(first + i) })
}

fn each_change() -> Change {
  Change { reverse: each(false, true), negate: each(false, true) }
}

fn plain_change(line: [F64], change: Change) -> List<F64> {
  ordered = if change.reverse { line.reversed() } else { line.list() }
  ordered.map(x => if change.negate { -x } else { x })
}

fn plain_pairs(reals: [F64], imaginaries: [F64]) -> List<F64> {
  List.filled_by(2 * reals.size, i => if i % 2 == 0 { reals[i / 2] } else { imaginaries[i / 2] })
}

test "a line is copied" {
  line = counting(each(0..=most_items), 1)
  change = each_change()
  var out = List.filled(line.size, F64.nan())
  copy_line(line, edit out, each_alignment_hint(), change)
  expect bits(out) == bits(plain_change(line, change))
}

test "pairs are copied" {
  size = each(0..=most_items)
  change = each_change()
  (reals, imaginaries) = (counting(size, 1), counting(size, 101))
  var out = List.filled(2 * size, F64.nan())
  copy_pairs(plain_pairs(reals, imaginaries), edit out, each_alignment_hint(), change)
  expect bits(out) == bits(
    plain_pairs(
      plain_change(reals, Change { reverse: change.reverse }),
      plain_change(imaginaries, change),
    )
  )
}

test "lines are interleaved" {
  size = each(0..=most_items)
  (reverse_reals, imaginary_change) = (each(false, true), each_change())
  (reals, imaginaries) = (counting(size, 1), counting(size, 101))
  var pairs = List.filled(2 * size, F64.nan())
  interleave(reals, imaginaries, edit pairs, each_alignment_hint(), reverse_reals, imaginary_change)
  expect bits(pairs) == bits(
    plain_pairs(
      plain_change(reals, Change { reverse: reverse_reals }),
      plain_change(imaginaries, imaginary_change),
    )
  )
}

test "pairs come apart" {
  size = each(0, 236, 492) + each(0..=most_items)
  (alignment_hint, change) = (each_alignment_hint(), each_change())
  (reals, imaginaries) = (counting(size, 1), counting(size, 1001))
  pairs = plain_pairs(reals, imaginaries)
  var out = List.filled(size, F64.nan())
  extract<F64, 0>(pairs, edit out, alignment_hint, change)
  expect bits(out) == bits(plain_change(reals, change))
  extract<F64, 1>(pairs, edit out, alignment_hint, change)
  expect bits(out) == bits(plain_change(imaginaries, change))
}

test "a line is cleared" {
  var line = counting(each(0..=most_items), 1)
  clear(edit line, each_alignment_hint())
  expect line.all(x => x.bits() == 0)
}

test "each number is multiplied just once, though rows overlap" {
  line = counting(each(0..=most_items), 1)
  var out = copy line
  multiply(edit out, each_alignment_hint(), 0.3)
  expect bits(out) == bits(line.map(x => x * 0.3))
}

test "a miss is found wherever it is" {
  (size, alignment_hint) = (each(0..=most_items), each_alignment_hint())
  line = counting(size, 1)
  pairs = plain_pairs(line, line)
  var line_mirror = line.reversed()
  var pairs_mirror = plain_pairs(line_mirror, line_mirror.map(x => -x))
  expect lines_are_mirrored(line, line_mirror, alignment_hint, false, 0.0)
  expect pairs_are_mirrored(pairs, pairs_mirror, alignment_hint, 0.0)
  for i in 0..size {
    line_mirror[i] += 0.5
    expect not lines_are_mirrored(line, line_mirror, alignment_hint, false, 0.25)
    line_mirror[i] -= 0.5
  }

  for i in 0..2 * size {
    pairs_mirror[i] += 0.5
    expect not pairs_are_mirrored(pairs, pairs_mirror, alignment_hint, 0.25)
    pairs_mirror[i] -= 0.5
  }
}
