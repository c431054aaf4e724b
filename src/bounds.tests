fn range(base: Address, top: Address) -> Bounds { Bounds { base, top } }

test "an object of under 128 bytes is exact at any address" {
  base = each(0, 1, 12_345, max_address - 127)
  expect range(base, base + each(0..128)).is_representable()
}

test "larger objects have coarser boundaries" {
  expect range(1, 129).rounded_out() == range(0, 130)
  expect range(1001, 2001).rounded_out() == range(1000, 2008)
  expect range(1, max_address - 1).rounded_out() == range(0, max_address)
}

test "a range that rounding stretches to 128 granules moves to the next granule" {
  expect range(3, 257).rounded_out() == range(0, 260)
}

test "bounds are recovered from each end of the window, and no further" {
  bounds = range(8000, 9000)  // Its granule is 8 bytes.
  for (address, is_inside) in [(6975, false), (6976, true), (11_071, true), (11_072, false)] {
    expect bounds.window_has(address) == is_inside
    expect (decompress(bounds.compress(), address) == bounds) == is_inside
  }
}

test "a padded and aligned object is exact" (length: Length, near: Address) {
  padded = padded_length(length)
  base = min(near, max_address - padded).round_down(alignment_for(length))
  expect length <= padded <= length + length / 64
  expect range(base, base + padded).is_representable()
}
