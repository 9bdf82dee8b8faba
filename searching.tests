// The claims take `power_of_two` as the meaning of a power of two.
test "the exponents give every power of two that an F64 can hold" {
  expect power_of_two(-1074) == 0.0.nextafter(1.0)
  for exponent in -1074..1023 {
    expect power_of_two(exponent + 1) == 2.0 * power_of_two(exponent)
  }

  expect power_of_two(0) == 1.0
  expect 2.0 * power_of_two(1023) == F64.infinity()
}
