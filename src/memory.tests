import ./bounds { Bounds }

fn sample() -> Pointer { Pointer.root(Bounds { base: 100, top: 110 }, 3) }

fn full_of_pointers() -> Memory {
  var memory = Memory.new(128)
  for at in 0..128 by 8 { memory.store_slot(at, :pointer(sample())) }
  memory
}

fn Memory.untagged_slots(self) -> List<Int> {
  List.filled_by(16, slot => slot).filter(slot => @load_slot(slot * 8) is :number(_))
}

fn slots_touched(at: Int, size: Int) -> List<Int> {
  var slots = List.filled_by(size, i => (at + i) / 8)
  slots.dedup()
  slots
}

test "a number invalidates just the pointers that it touches, even if no byte changes" {
  var memory = full_of_pointers()
  (at, width) = (each(48..72), each(1, 2, 4, 8))
  memory.store_number(at, width, memory.load_number(at, width))
  expect memory.bytes == full_of_pointers().bytes
  expect memory.untagged_slots() == slots_touched(at, width)
}

test "a run of bytes invalidates just the pointers that it touches" {
  var memory = full_of_pointers()
  (at, size) = (each(55..66), each(0, 1, 8, 9, 30))
  memory.store_bytes(at, List.filled(size, u8(7)))
  expect memory.untagged_slots() == slots_touched(at, size)
}

test "a copy of a pointer's bits isn't a pointer" {
  var memory = Memory.new(16)
  memory.store_slot(0, :pointer(sample()))
  memory.store_slot(8, :number(memory.load_number(0, 8)))
  expect memory.bytes[..8] == memory.bytes[8..]
  expect memory.load_slot(0) == :pointer(sample())
  expect memory.load_slot(8) is :number(_)
}

test "numbers are little-endian, and short ones are unsigned" {
  var memory = Memory.new(9)
  memory.store_number(1, 8, -2)
  expect [1, 2, 4, 8].map(width => memory.load_number(1, width)) == [0xfe, 0xfffe, 0xffff_fffe, -2]
}

test "tags take one bit for each slot" { expect Memory.new(4096).tags.size * 8 == 4096 / slot_size }
