fn object(base: Address, top: Address) -> Pointer { Pointer.root(Bounds { base, top }, 3) }

test "an access has to fit entirely" {
  pointer = object(100, 110)
  expect pointer.authorize(:load, 0, 10) == 100
  expect pointer.authorize(:store, 9, 1) == 109

  (offset, size) = each((-1, 1), (10, 1), (9, 2), (0, -1))
  expect pointer.authorize(:load, offset, size) fails :out_of_bounds(_)
}

test "a huge offset doesn't wrap back into range" {
  offset = each(1 << 32, -(1 << 32), Int.max_value(), Int.min_value())
  expect object(100, 110).authorize(:load, offset, 1) fails :out_of_bounds(_)
  expect object(100, 110).offset_by(offset) fails :unrepresentable_address(_)
  expect object(100, 110).narrowed(offset) fails :out_of_bounds(_)
}

test "a pointer can leave its bounds and come back, but can't be used outside them" {
  outside = object(100, 110).offset_by(-20)
  expect outside.authorize(:load, 0, 1) fails :out_of_bounds(_)
  expect outside.narrowed(0) fails :out_of_bounds(_)
  expect outside.offset_by(20) == object(100, 110)
}

test "inexact bounds are rounded out, or trap if they have to be exact" {
  pointer = object(0, 4096).offset_by(1001)
  expect pointer.narrowed(1000).bounds == Bounds { base: 1000, top: 2008 }
  expect pointer.narrowed_exactly(1000) fails :inexact_bounds(Bounds { base: 1001, top: 2001 })
  expect pointer.narrowed_exactly(127).bounds == Bounds { base: 1001, top: 1128 }
}

test "rounding adds little to an object of any size" {
  (start, length) = (each(0, 1, 123_456_789), each(1_000_001, 1 << 24, 3_000_000_001))
  range = object(0, bounds.max_address).offset_by(start).narrowed(length).bounds
  expect range.covers(start, length) and range.length() <= length + length / 31
}

test "rounding stops at the parent's ends" {
  parent = object(1000, 2008)
  expect parent.offset_by(1).narrowed(1006).bounds == parent.bounds
  expect parent.offset_by(1).narrowed(1008) fails :out_of_bounds(_)
}

test "a dropped permission can't be regained" {
  read_only = object(0, 8).restricted(Permission.load.mask).restricted(15)
  expect read_only.authorize(:load, 0, 8) == 0
  expect read_only.authorize(:store, 0, 8) fails :missing_permission(:store)
}

test "restricting keeps just the permissions that are asked for" {
  (held, keep) = (each(0..16), each(0..16))
  parent = Pointer.root(Bounds { base: 1, top: 9 }, u8(held))
  expect parent.restricted(u8(keep)) == Pointer.root(parent.bounds, u8(held & keep))
}

// 1,000 bytes are 125 granules of 2^3, so the length's code is 3 * 64 + 125.
expect object(8000, 9000).bits() == (3 << 52) | (317 << 41) | ((1000 % 512) << 32) | 8000
