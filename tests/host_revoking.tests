import tether { Bounds, Cause, Fault, Machine, Outcome }
import ./helpers { Trial, load, start }

fn stale_at(pc: Int) -> Outcome { :faulted(Fault { pc, cause: :not_a_pointer }) }

test "a paused program goes on without the allocation that the host revoked" {
  var trial = Trial.new()
  trial.start(["set r3, 77", "store8 r3, r1, 0", "load8 r2, r1, 0"])
  expect trial.machine.run(2) == :out_of_steps

  trial.machine.revoke(trial.area)
  expect trial.machine.steps() == 2 and trial.machine.pc() == trial.address_of(2)
  expect trial.machine.register(1) == :number(32)
  expect trial.machine.run(1000) == stale_at(trial.address_of(2))
  expect trial.machine.load_bytes(trial.area, 0, 1) == [77]

  // Revoked memory isn't handed out again.
  expect trial.machine.allocate(8).bounds.base >= trial.entry().bounds.top
}

test "the host revokes a pointer's whole bounds, whatever its address, with any one permission" {
  var machine = Machine.new(64)
  area = machine.allocate(16, is_executable: true)
  entry = load(edit machine, ["halt r2"])
  start(edit machine, entry, [area.narrowed(1), entry])
  machine.revoke(area.offset_by(each(0, 8, 100)).restricted(u8(each(1..8))))
  expect machine.register(1) == :number(area.address)
  expect machine.run(1) == :halted(:pointer(entry))
}

test "the host can't revoke a sealed pointer, a key or a pointer with no permissions" {
  var machine = Machine.new(4096)
  area = machine.allocate(16)
  key = machine.new_key(127)  // As addresses, its seals would cover the area and the program.
  entry = load(edit machine, ["halt r1"])
  machine.store_slot(area, 0, :pointer(area))
  start(edit machine, entry, [area])

  (target, cause) = each(
    (area.sealed_with(key), Cause.sealed),
    (key.sealed_with(key), Cause.sealed),
    (area.restricted(0).sealed_with(key), Cause.sealed),
    (key, Cause.revoking_a_key),
    (key.offset_by(7).narrowed(16).restricted(7), Cause.revoking_a_key),
    (area.restricted(0), Cause.revoking_a_key),
  )
  expect machine.revoke(target) fails refusal and refusal == cause
  expect machine.load_slot(area, 0) == :pointer(area)
  expect machine.run(1) == :halted(:pointer(area))
}

expect "{Cause.revoking_a_key}"
  == "the pointer has no permission to load, store or execute, so it can't revoke memory"

test "a key that's lost its permission can't trick the host into revoking memory" {
  var machine = Machine.new(4096)
  other = load(edit machine, ["halt r0"])
  object = machine.allocate(16)
  expect other.bounds == Bounds { base: 8, top: 16 }
  expect object.bounds == Bounds { base: 16, top: 32 }
  key = machine.new_key(127)
  entry = load(edit machine, ["restrict r1, r1, 0", "halt r1"])
  start(edit machine, entry, [key, other, object])
  :halted(:pointer(disguised)) = machine.run(1000) else panic("the program returned no pointer")

  for target in [disguised, object.restricted(0)] {
    expect machine.revoke(target) fails :revoking_a_key
    expect machine.register(2) == :pointer(other) and machine.register(3) == :pointer(object)
  }

  machine.revoke(object.restricted(1))
  expect machine.register(2) == :pointer(other) and machine.register(3) == :number(16)
}

test "a client can't invoke a module that the host withdrew" {
  var machine = Machine.new(4096)
  key = machine.new_key()
  service = load(edit machine, ["jump_to r30"])
  state = machine.allocate(8)
  client = load(edit machine, ["invoke r30, r1, r2", "invoke r30, r1, r2"])
  start(edit machine, client, [service.sealed_with(key), state.sealed_with(key)])
  expect machine.run(2) == :out_of_steps

  machine.revoke(service)
  expect machine.run(1000) == stale_at(client.address + 8)
}

test "a paused program that's withdrawn faults until the host starts one again" {
  var machine = Machine.new(64)
  entry = load(edit machine, ["set r1, 7", "halt r1"])
  start(edit machine, entry)
  expect machine.run(1) == :out_of_steps

  machine.revoke(entry)
  for _ in 0..2 {
    expect machine.run(9) == stale_at(entry.address + 8)
    expect machine.steps() == 0
  }

  start(edit machine, entry)
  expect machine.run(9) == :halted(:number(7))
}

test "revoking reaches every register, and every slot up to the end of memory" {
  size = each(64, 65, 72, 79, 128, 135)
  var machine = Machine.new(size)
  entry = load(edit machine, ["halt r0"])
  area = machine.allocate(size - 16)
  slots = List.filled_by((size - 16) / 8, slot => slot)
  for slot in slots { machine.store_slot(area, 8 * slot, :pointer(area)) }
  start(edit machine, entry, List.filled(31, area))

  machine.revoke(area)
  for register in 1..32 {
    expect machine.register(u8(register)) == :number(area.address)
  }

  for slot in slots {
    expect machine.load_slot(area, 8 * slot) == :number(Int.wrap(area.bits()))
  }
}
