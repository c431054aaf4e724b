import ./bounds { Bounds }

fn sample() -> Pointer { Pointer.root(Bounds { base: 100, top: 110 }, 3) }

fn full_of_pointers() -> Memory {
  var memory = Memory.new(128)
  for at in 0..128 by 8 { memory.store_slot(at, :pointer(sample())) }
  memory
}

fn Memory.untagged_slots(self) -> List<Int> {
  List.filled_by(16, slot => slot).filter(slot => @load_slot(slot * 8) is :number(_))
}

fn slots_touched(at: Int, size: Int) -> List<Int> {
  var slots = List.filled_by(size, i => (at + i) / 8)
  slots.dedup()
  slots
}

test "a number invalidates just the pointers that it touches, even if no byte changes" {
  var memory = full_of_pointers()
  (at, width) = (each(48..72), each(1, 2, 4, 8))
  memory.store_number(at, width, memory.load_number(at, width))
  expect memory.bytes == full_of_pointers().bytes
  expect memory.untagged_slots() == slots_touched(at, width)
}

test "a run of bytes invalidates just the pointers that it touches" {
  var memory = full_of_pointers()
  (at, size) = (each(55..66), each(0, 1, 8, 9, 30))
  memory.store_bytes(at, List.filled(size, u8(7)))
  expect memory.untagged_slots() == slots_touched(at, size)
}

test "a copy of a pointer's bits isn't a pointer" {
  var memory = Memory.new(16)
  memory.store_slot(0, :pointer(sample()))
  memory.store_slot(8, :number(memory.load_number(0, 8)))
  expect memory.bytes[..8] == memory.bytes[8..]
  expect memory.load_slot(0) == :pointer(sample())
  expect memory.load_slot(8) is :number(_)
}

// Every third slot holds a number, and the others hold pointers. No two are the same.
fn mixed() -> Memory {
  var memory = Memory.new(128)
  for slot in 0..16 {
    held = Value.pointer(sample().offset_by(slot))
    memory.store_slot(8 * slot, if slot % 3 == 0 { :number(-slot) } else { held })
  }

  memory
}

test "a copy of whole slots brings their pointers and numbers, however the blocks overlap" {
  var memory = mixed(), expected = mixed()
  (from, to, count) = (each(0..8), each(0..8), each(1, 2, 9))
  memory.copy_block(8 * from, 8 * to, 8 * count)
  for i in 0..count {
    expected.store_slot(8 * (to + i), mixed().load_slot(8 * (from + i)))
  }

  expect memory == expected
}

test "a copy that moves bytes across slots invalidates just the pointers that it touches" {
  var memory = mixed(), expected = mixed()
  (from, distance, size) = (each(56..65), each(-9, -4, -1, 1, 7, 33), each(0, 1, 8, 9, 30))
  memory.copy_block(from, from + distance, size)
  expected.store_bytes(from + distance, mixed().bytes[from..from + size])
  expect memory == expected
}

test "a copy invalidates a pointer that it writes part of, even if no byte changes" {
  var memory = full_of_pointers()
  (to, size, untagged) = each<(Int, Int, List<Int>)>(
    (57, 0, []),
    (57, 2, [7]),
    (56, 7, [7]),
    (57, 8, [7, 8]),
    (57, 15, [7]),
    (56, 15, [8]),
    (63, 10, [7, 9]),
  )
  memory.copy_block(to + each(-32, -8, 0, 8, 32), to, size)
  expect memory.bytes == full_of_pointers().bytes
  expect memory.untagged_slots() == untagged
}

test "a copy reaches the last bytes of a memory that ends partway through a slot" {
  var memory = Memory.new(67)
  for at in [0, 8] { memory.store_slot(at, :pointer(sample())) }
  memory.copy_block(0, 56, 11)
  memory.copy_block(67, 67, 0)
  expect memory.bytes[56..] == memory.bytes[..11]
  expect memory.load_slot(56) == :pointer(sample()) and not memory.tags.has(8)
}

test "numbers are little-endian, and short ones are unsigned" {
  var memory = Memory.new(9)
  memory.store_number(1, 8, -2)
  expect [1, 2, 4, 8].map(width => memory.load_number(1, width)) == [0xfe, 0xfffe, 0xffff_fffe, -2]
}

test "tags take one bit for each slot" {
  expect Memory.new(4096).tags.groups.size * 8 == 4096 / slot_size
}
