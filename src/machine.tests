import ./assembler { assemble }
import ./fault { Fault }

test "allocations are large enough, and never overlap" (sizes: [u16]) {
  var machine = Machine.with_room_for(sizes.map(size => Size(size))), end = 1
  for size in sizes {
    range = machine.allocate(size).bounds
    expect range.base >= end and range.base % 8 == 0 and range.length() >= size
    end = range.top
  }

  expect machine.allocate(1) fails OutOfMemory { size: 1 }
}

test "a new allocation is all zeros, whatever was written before it" {
  size = each(1, 8, 1001, 1 << 20)
  var machine = Machine.with_room_for([size, size])
  for _ in 0..2 {
    area = machine.allocate(size)
    length = area.bounds.length()
    expect machine.load_bytes(area, 0, length).all(byte => byte == 0)
    machine.store_bytes(area, 0, List.filled(length, u8(0xff)))
  }
}

test "an allocation that's too large is refused, and uses up nothing" {
  var machine = Machine.new(64)
  expect machine.allocate(each(57, bounds.max_address, 1 << 50)) fails OutOfMemory { .. }
  expect machine.allocate(56).bounds == Bounds { base: 8, top: 64 }
}

test "the host's accesses are checked, and its data clears tags too" {
  var machine = Machine.new(64)
  area = machine.allocate(16)
  machine.store_slot(area, 8, :pointer(area))
  expect machine.store_bytes(area, 15, "ab") fails :out_of_bounds(_)
  expect machine.load_slot(area, 4) fails :misaligned(12)
  expect machine.load_slot(area, 8) == :pointer(area)

  machine.store_bytes(area, 7, "ab")
  expect machine.load_bytes(area, 7, 2) == ['a', 'b']
  expect machine.load_slot(area, 8) is :number(_)
}

test "the host needs permission to load for a load, and to store for a store" {
  var machine = Machine.new(64)
  area = machine.allocate(16)
  read_only = area.restricted(Permission.load.mask)
  write_only = area.restricted(Permission.store.mask)
  machine.store_slot(write_only, 0, :pointer(area))
  machine.store_bytes(write_only, 8, "a")

  expect machine.store_slot(read_only, 0, :number(1)) fails :missing_permission(:store)
  expect machine.store_bytes(read_only, 8, "b") fails :missing_permission(:store)
  expect machine.load_slot(write_only, 0) fails :missing_permission(:load)
  expect machine.load_bytes(write_only, 8, 1) fails :missing_permission(:load)

  expect machine.load_slot(read_only, 0) == :pointer(area)
  expect machine.load_bytes(read_only, 8, 1) == ['a']
}

test "a program can't be read or changed, and data can't be run" {
  var machine = Machine.new(64)
  code = machine.load_program(assemble("halt r0"))
  area = machine.allocate(8)
  expect machine.load_bytes(code, 0, 1) fails :missing_permission(:load)
  expect machine.store_bytes(code, 0, "a") fails :missing_permission(:store)
  expect machine.start(area, []) fails :missing_permission(:execute)
}

test "a pointer from a larger machine can't reach past the end of memory" {
  var large = Machine.new(128)
  expect Machine.new(64).load_bytes(large.allocate(100), 0, 57) fails :no_such_memory(8)
}

test "a program that's out of steps carries on where it stopped" {
  var machine = Machine.new(64)
  entry = machine.load_program(assemble("add r1, r1, 1\nadd r1, r1, 1\nhalt r1"))
  machine.start(entry, [:number(40)])
  expect machine.run(0) == :out_of_steps
  expect machine.run(1) == :out_of_steps
  expect machine.register(1) == :number(41) and machine.pc() == entry.address + 8
  expect machine.steps() == 1
  for steps in [2, 1] {
    expect machine.run(9) == :halted(:number(42))
    expect machine.steps() == steps
  }
}

test "a fault in a long run names its instruction, and running again repeats it" {
  var machine = Machine.new(64)
  entry = machine.load_program(assemble("again: sub r1, r1, 1\ndiv r2, r1, r1\njump again"))
  machine.start(entry, [:number(5000)])
  for steps in [3 * 4999 + 1, 0] {
    expect machine.run(1 << 40)
      == :faulted(Fault { pc: entry.address + 8, cause: :division_by_zero })
    expect machine.steps() == steps and machine.register(2) == :number(1)
  }
}

test "a program finds nothing of the last one's in its registers" {
  var machine = Machine.new(64)
  entry = machine.load_program(assemble("halt r31"))
  secret = Value.pointer(machine.allocate(8))
  machine.start(entry, List.filled(31, secret))
  expect machine.run(1) == :halted(secret)

  machine.start(entry, [])
  expect machine.steps() == 0 and machine.register(u8(each(0..32))) == :number(0)
}

test "the host can't start sealed code" {
  var machine = Machine.new(64)
  key = machine.new_key()
  entry = machine.load_program(assemble("halt r0")).sealed_with(key)
  expect machine.start(entry, []) fails :sealed
}

test "a machine that wasn't started faults" {
  var machine = Machine.new(each(0, 64))
  expect machine.run(1) is :faulted(Fault { pc: 0, cause: :out_of_bounds(_) })
}

test "each of the first pointers has just the permissions that its job needs" {
  var machine = Machine.new(64)
  expect machine.allocate(8).permissions == 0b0011
  expect machine.allocate(8, is_executable: true).permissions == 0b0111
  expect machine.load_program(assemble("halt r0")).permissions == 0b0100
  expect machine.new_key(each(1, 127)).permissions == 0b1000
}
