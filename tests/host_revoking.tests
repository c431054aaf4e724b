import tether { Bounds, Cause, Fault, Machine, Outcome, Pointer, Value, assemble }

fn stale_at(pc: Int) -> Outcome { :faulted(Fault { pc, cause: :not_a_pointer }) }

test "a paused program goes on without the allocation that the host revoked" {
  var machine = Machine.new(4096)
  area = machine.allocate(2048)
  entry = machine.load_program(assemble("set r3, 77\nstore8 r3, r1, 0\nload8 r2, r1, 0"))
  machine.start(entry, [:pointer(area)])
  expect machine.run(2) == :out_of_steps

  machine.revoke(area)
  expect machine.steps() == 2 and machine.pc() == entry.address + 16
  expect machine.register(1) == :number(32)
  expect machine.run(1000) == stale_at(entry.address + 16)
  expect machine.load_bytes(area, 0, 1) == [77]

  // Revoked memory isn't handed out again.
  expect machine.allocate(8).bounds.base >= entry.bounds.top
}

test "the host revokes a pointer's whole bounds, whatever its address, with any one permission" {
  var machine = Machine.new(64)
  area = machine.allocate(16, is_executable: true)
  entry = machine.load_program(assemble("halt r2"))
  machine.start(entry, [:pointer(area.narrowed(1)), :pointer(entry)])
  machine.revoke(area.offset_by(each(0, 8, 100)).restricted(u8(each(1..8))))
  expect machine.register(1) == :number(area.address)
  expect machine.run(1) == :halted(:pointer(entry))
}

test "the host can't revoke a sealed pointer, a key or a pointer with no permissions" {
  var machine = Machine.new(4096)
  area = machine.allocate(16)
  key = machine.new_key(127)  // As addresses, its seals would cover the area and the program.
  entry = machine.load_program(assemble("halt r1"))
  machine.store_slot(area, 0, :pointer(area))
  machine.start(entry, [:pointer(area)])

  (target, cause) = each(
    (area.sealed_with(key), Cause.sealed),
    (key.sealed_with(key), Cause.sealed),
    (area.restricted(0).sealed_with(key), Cause.sealed),
    (key, Cause.revoking_a_key),
    (key.offset_by(7).narrowed(16).restricted(7), Cause.revoking_a_key),
    (area.restricted(0), Cause.revoking_a_key),
  )
  expect machine.revoke(target) fails refusal and refusal == cause
  expect machine.load_slot(area, 0) == :pointer(area)
  expect machine.run(1) == :halted(:pointer(area))
}

expect "{Cause.revoking_a_key}"
  == "the pointer has no permission to load, store or execute, so it can't revoke memory"

test "a key that's lost its permission can't trick the host into revoking memory" {
  var machine = Machine.new(4096)
  other = machine.load_program(assemble("halt r0"))
  object = machine.allocate(16)
  expect other.bounds == Bounds { base: 8, top: 16 }
  expect object.bounds == Bounds { base: 16, top: 32 }
  key = machine.new_key(127)
  entry = machine.load_program(assemble("restrict r1, r1, 0\nhalt r1"))
  machine.start(entry, [:pointer(key), :pointer(other), :pointer(object)])
  :halted(:pointer(disguised)) = machine.run(1000) else panic("the program returned no pointer")

  for target in [disguised, object.restricted(0)] {
    expect machine.revoke(target) fails :revoking_a_key
    expect machine.register(2) == :pointer(other) and machine.register(3) == :pointer(object)
  }

  machine.revoke(object.restricted(1))
  expect machine.register(2) == :pointer(other) and machine.register(3) == :number(16)
}

test "a client can't invoke a module that the host withdrew" {
  var machine = Machine.new(4096)
  key = machine.new_key()
  service = machine.load_program(assemble("jump_to r30"))
  state = machine.allocate(8)
  client = machine.load_program(assemble("invoke r30, r1, r2\ninvoke r30, r1, r2"))
  machine.start(client, [service, state].map(half => Value.pointer(half.sealed_with(key))))
  expect machine.run(2) == :out_of_steps

  machine.revoke(service)
  expect machine.run(1000) == stale_at(client.address + 8)
}

test "a paused program that's withdrawn faults until the host starts one again" {
  var machine = Machine.new(64)
  entry = machine.load_program(assemble("set r1, 7\nhalt r1"))
  machine.start(entry, [])
  expect machine.run(1) == :out_of_steps

  machine.revoke(entry)
  for _ in 0..2 {
    expect machine.run(9) == stale_at(entry.address + 8)
    expect machine.steps() == 0
  }

  machine.start(entry, [])
  expect machine.run(9) == :halted(:number(7))
}

test "revoking reaches every register, and every slot up to the end of memory" {
  size = each(64, 65, 72, 79, 128, 135)
  var machine = Machine.new(size)
  entry = machine.load_program(assemble("halt r0"))
  area = machine.allocate(size - 16)
  slots = List.filled_by((size - 16) / 8, slot => slot)
  for slot in slots { machine.store_slot(area, 8 * slot, :pointer(area)) }
  machine.start(entry, List.filled(31, Value.pointer(area)))

  machine.revoke(area)
  for register in 1..32 {
    expect machine.register(u8(register)) == :number(area.address)
  }

  for slot in slots {
    expect machine.load_slot(area, 8 * slot) == :number(Int.wrap(area.bits()))
  }
}
