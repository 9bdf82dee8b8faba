// The lemmas behind the guarantees. They're about the model, and name none of the calls.

part of guarantees

proof fn converting_back_restores<T: Float + Ordered>(
  input: [T],
  from: Layout,
  there: [T],
  to: Layout,
  back: [T],
  length: Length,
  tolerance: T,
) {
  require is_conversion(input, from, there, to, length),
    is_conversion(there, to, back, from, length)
  require model.can_convert(input, from, to, length, tolerance)

  claim every slot in 0..input.size {
    if is_fold(from, to) {
      is_kept(input[slot], back[slot], tolerance)
    } else {
      identical(back[slot], input[slot])
    }
  }

  prove every bin in 0..length {
    every part: Part {
      if from.slot(length, bin, part) is some(slot) {
        if is_fold(from, to) {
          is_kept(input[slot], back[slot], tolerance)
        } else {
          identical(back[slot], input[slot])
        }
      }
    }
  } by {
    number_comes_back(input, from, there, to, length, bin, part)
    if is_fold(from, to) { mirror_is_near(input, from, length, bin, part, tolerance) }
  }

  prove every slot in 0..input.size {
    if is_fold(from, to) {
      is_kept(input[slot], back[slot], tolerance)
    } else {
      identical(back[slot], input[slot])
    }
  } by {
    slot_is_used(from, length, slot)
  }
}

// A number comes back as it was, unless a fold leaves it out. Then it's zero if it's its own
// mirror, and otherwise the conjugate of its mirror.
proof fn number_comes_back<T: Float + Ordered>(
  input: [T],
  from: Layout,
  there: [T],
  to: Layout,
  length: Length,
  bin: Size,
  part: Part,
) {
  require is_conversion(input, from, there, to, length),
    bin < length,
    from.slot(length, bin, part) is not none

  spec back = model.converted_number(there, to, from, length, bin, part)
  claim identical(back, number(input, from, length, bin, part))
    or is_fold(from, to)
      and if bin == mirror(length, bin) {
        part is :imaginary and identical(back, T(0))
      } else {
        not from.is_half()
          and identical(
            back,
            conjugate(number(input, from, length, mirror(length, bin), part), part),
          )
      }
}

proof fn mirror_is_near<T: Float + Ordered>(
  values: [T],
  layout: Layout,
  length: Length,
  bin: Size,
  part: Part,
  tolerance: T,
) {
  require values.size == layout.size(length),
    bin < length,
    model.is_mirrored(values, layout, length, tolerance)

  spec own = number(values, layout, length, bin, part)
  claim if bin == mirror(length, bin) {
    part is :real or is_kept(own, T(0), tolerance)
  } else {
    layout.is_half()
      or is_kept(
        own,
        conjugate(number(values, layout, length, mirror(length, bin), part), part),
        tolerance,
      )
  }

  prove model.is_mirrored_at(values, layout, length, min(bin, length - bin), tolerance)
  negation_moves_across(own, number(values, layout, length, mirror(length, bin), part), tolerance)
}

proof fn negation_moves_across<T: Float + Ordered>(a: T, b: T, tolerance: T) {
  claim model.is_within(a, -b, tolerance) == model.is_within(b, -a, tolerance)

  prove identical((a - -b).abs(), (b - -a).abs())
}

proof fn unfolding_is_mirrored<T: Float + Ordered>(
  input: [T],
  from: Layout,
  there: [T],
  to: Layout,
  length: Length,
  tolerance: T,
) {
  require is_conversion(input, from, there, to, length)

  spec is_real = model.is_mirrored(input, from, length, tolerance)
    and every x in input { not x.is_nan() }
  claim if from.is_half() and not is_fold(from, to) and is_real {
    model.is_mirrored(there, to, length, tolerance)
  }

  if not from.is_half() or is_fold(from, to) or not is_real { return }
  prove every frequency in 0..length / 2 + 1 {
    model.is_mirrored_at(there, to, length, frequency, tolerance)
  } by {
    prove model.is_mirrored_at(input, from, length, frequency, tolerance)
    prove every part: Part {
      identical(
        number(there, to, length, frequency, part),
        model.converted_number(input, from, to, length, frequency, part),
      )
    }
  }
}

proof fn trimming_restores<T: Float + Ordered>(
  input: [T],
  layout: Layout,
  length: Length,
  padded: [T],
  new_length: Length,
  trimmed: [T],
  tolerance: T,
) {
  require new_length >= length, is_resizing(input, layout, length, padded, new_length)
  require is_resizing(padded, layout, new_length, trimmed, length)
  require model.can_resize(input, layout, length, new_length, tolerance)

  claim every slot in 0..input.size {
    is_restored(input[slot], trimmed[slot], layout, length, slot, tolerance)
  }

  prove every bin in 0..length {
    every part: Part {
      if layout.slot(length, bin, part) is some(slot) {
        is_restored(input[slot], trimmed[slot], layout, length, slot, tolerance)
      }
    }
  } by {
    padding_is_read(input, layout, length, padded, new_length, min(bin, length - bin), part)
    padding_is_read(
      input,
      layout,
      length,
      padded,
      new_length,
      mirror(new_length, min(bin, length - bin)),
      part,
    )
    halves_add_up(number(input, layout, length, bin, part))
  }

  prove every slot in 0..input.size {
    is_restored(input[slot], trimmed[slot], layout, length, slot, tolerance)
  } by {
    slot_is_used(layout, length, slot)
  }
}

proof fn padding_is_read<T: Float + Ordered>(
  input: [T],
  layout: Layout,
  length: Length,
  padded: [T],
  new_length: Length,
  bin: Size,
  part: Part,
) {
  require is_resizing(input, layout, length, padded, new_length), bin < new_length

  claim if layout.slot(new_length, bin, part) is not none {
    identical(
      number(padded, layout, new_length, bin, part),
      model.resized_number(input, layout, length, new_length, bin, part),
    )
  }
}

proof fn halves_add_up<T: Float + Ordered>(x: T) {
  claim if can_halve(x) or not x.is_finite() { identical(x / 2 + x / 2, x) }
  claim if not can_halve(x) and not x.is_finite() { identical(sum_of_shares(x), x) }

  prove if x.is_nan() { (x / 2).is_nan() and (x / 2 + (x - x / 2)).is_nan() }
}

proof fn same_floats<T: Float + Ordered>(
  input: [T],
  from: Layout,
  length: Length,
  converted: [T],
  to: Layout,
  resized: [T],
  new_length: Length,
  factor: T,
  handed: [T],
) {
  require is_conversion(input, from, converted, to, length)
  require is_resizing(converted, to, length, resized, new_length)
  require model.is_hand_over(input, from, length, handed, to, new_length, factor)

  claim every slot in 0..handed.size { identical(handed[slot], resized[slot] * factor) }

  prove every slot in 0..handed.size { identical(handed[slot], resized[slot] * factor) } by {
    slot_is_used(to, new_length, slot)
  }
}

// A spectrum has just one hand-over, since a layout uses every slot.
proof fn one_hand_over<T: Float + Ordered>(
  input: [T],
  from: Layout,
  length: Length,
  first: [T],
  second: [T],
  to: Layout,
  new_length: Length,
  factor: T,
) {
  require model.is_hand_over(input, from, length, first, to, new_length, factor)
  require model.is_hand_over(input, from, length, second, to, new_length, factor)

  claim every slot in 0..first.size { identical(first[slot], second[slot]) }

  prove every slot in 0..first.size { identical(first[slot], second[slot]) } by {
    slot_is_used(to, new_length, slot)
  }
}
