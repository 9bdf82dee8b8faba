// Checking each piece checks the whole, since item i is in piece number i / size.

part of threading

spec fn is_line_piece_mirrored<T: Float + Ordered>(
  a: [T],
  b: [T],
  size: PieceSize,
  k: Int,
  negate: Bool,
  tolerance: T,
) -> Bool {
  opaque

  require a.size == b.size, 0 <= k < a.size.ceil_div(size)

  piece = a.chunk_up_to(k, size)
  kernels.mirrors_line(piece, part_of(b, k * size, piece.size, true), negate, tolerance)
}

proof fn line_pieces_cover<T: Float + Ordered>(
  a: [T],
  b: [T],
  size: PieceSize,
  negate: Bool,
  tolerance: T,
) {
  require a.size == b.size

  spec are_all_mirrored = every k in 0..a.size.ceil_div(size) {
    is_line_piece_mirrored(a, b, size, k, negate, tolerance)
  }

  claim if are_all_mirrored { kernels.mirrors_line(a, b, negate, tolerance) }

  if not are_all_mirrored { return }
  change = Change { reverse: true, negate }
  prove every i in 0..a.size { is_within(a[i], line_item(b, i, change), tolerance) } by {
    k = i / size
    prove is_line_piece_mirrored(a, b, size, k, negate, tolerance)
  }
}

spec fn is_pair_piece_mirrored<T: Float + Ordered>(
  a: [T],
  b: [T],
  size: PieceSize,
  k: Int,
  tolerance: T,
) -> Bool {
  opaque

  require a.size == b.size, a.size % 2 == 0, 0 <= k < a.size.ceil_div(size)

  piece = a.chunk_up_to(k, size)
  kernels.mirrors_pairs(piece, part_of(b, k * size, piece.size, true), tolerance)
}

proof fn pair_pieces_cover<T: Float + Ordered>(a: [T], b: [T], size: PieceSize, tolerance: T) {
  require a.size == b.size, a.size % 2 == 0

  spec are_all_mirrored = every k in 0..a.size.ceil_div(size) {
    is_pair_piece_mirrored(a, b, size, k, tolerance)
  }

  claim if are_all_mirrored { kernels.mirrors_pairs(a, b, tolerance) }

  if not are_all_mirrored { return }
  change = Change { reverse: true, negate: true }
  prove every i in 0..a.size { is_within(a[i], pairs_item(b, i, change), tolerance) } by {
    k = i / size
    prove is_pair_piece_mirrored(a, b, size, k, tolerance)
  }
}
