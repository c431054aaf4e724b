import tether { Bounds, Cause, Fault, Instruction, Machine, Overreach, Value, assemble }
import ./helpers { Trial, load }

test "revoke assembles and shows like the other instructions" {
  expect assemble("revoke r1, r2 + 16") == [0x45, 0, 1, 2, 16, 0, 0, 0]
  expect "{Instruction { opcode: :revoke, y: 1, immediate: 16 }}" == "revoke r1, 16"
}

test "a revoked pointer traps, and one that's derived afterwards works" {
  var trial = Trial.new()
  trial.start([
    "narrow_exact r2, r1, 16",
    "set r3, 77",
    "store64 r3, r2, 0",
    "store_slot r2, r1, 64",
    "revoke r1, 16",
    "narrow_exact r4, r1, 16",
    "load64 r5, r4, 0",
    "load_slot r6, r1, 64",
    "load64 r7, r6, 0",
  ])
  expect trial.machine.run(1000)
    == :faulted(Fault { pc: trial.address_of(8), cause: :not_a_pointer })
  expect trial.machine.steps() == 72
  expect trial.machine.register(2) == :number(32)
  expect trial.machine.register(4) == :pointer(trial.part(32, 48))
  expect trial.machine.register(5) == :number(77)
  expect trial.machine.register(6) == :number(Int.wrap(trial.part(32, 48).bits()))
}

test "just the pointers to bytes wholly inside the range are revoked, and no byte changes" {
  var trial = Trial.new()
  shelf = trial.machine.allocate(8)
  key = trial.machine.new_key(41).offset_by(40).narrowed_exactly(1)
  expect key.bounds == Bounds { base: 41, top: 42 }
  (held, is_revoked) = each(
    (trial.part(40, 44).restricted(1), true),
    (trial.part(40, 44).restricted(0), true),
    (trial.part(32, 48).sealed_with(key), true),
    (trial.part(32, 48).offset_by(68), true),
    (trial.part(32, 49), false),
    (trial.part(48, 64).offset_by(-8), false),
    (trial.part(40, 40), false),
    (key, false),
    (key.sealed_with(key), false),
    (trial.area, false),
  )
  trial.machine.store_slot(shelf, 0, :pointer(held))
  trial.machine.store_bytes(trial.area, 0, List.filled(2048, u8(0xa5)))
  before =
    [trial.area, shelf].map(object => trial.machine.load_bytes(object, 0, object.bounds.length()))

  trial.start(["revoke r1, 16", "halt r1"], [held])
  expect trial.machine.run(1000) == :halted(:pointer(trial.area))
  expect trial.machine.register(2)
    == if is_revoked { :number(held.address) } else { :pointer(held) }
  expect trial.machine.load_slot(shelf, 0)
    == if is_revoked { :number(Int.wrap(held.bits())) } else { :pointer(held) }
  expect [trial.area, shelf].map(
    object => trial.machine.load_bytes(object, 0, object.bounds.length())
  ) == before
}

test "a rounded pointer is revoked by its rounded bounds, and an empty range revokes nothing" {
  var trial = Trial.new()
  (length, tag) = each((1008, 0), (1000, 1), (0, 1))
  trial.start(["narrow r2, r1, 1001", "revoke r1, {length}", "get_tag r3, r2", "halt r3"])
  expect trial.machine.run(1000) == :halted(:number(tag))
  expect trial.machine.steps() == 68
}

test "a sealed handle outlives its object if its length is 0, and not if it's 1" {
  var trial = Trial.new()
  key = trial.machine.new_key()
  method = load(edit trial.machine, ["halt r31"]).sealed_with(key)
  length = each(0, 1)
  trial.start(
    ["narrow_exact r4, r1, {length}", "seal r4, r4, r2", "revoke r1, 16", "invoke r30, r3, r4"],
    [key, method],
  )
  if length == 0 {
    expect trial.machine.run(1000) == :halted(:pointer(trial.part(32, 32)))
    expect trial.machine.steps() == 69
  } else {
    expect trial.machine.run(1000)
      == :faulted(Fault { pc: trial.address_of(3), cause: :not_a_pointer })
    expect trial.machine.steps() == 67
  }
}

test "a borrower can revoke a sealed pointer to part of its loan, stored out of its reach" {
  var trial = Trial.new()
  key = trial.machine.new_key()
  trial.start(
    [
      "narrow_exact r3, r1, 8",
      "seal r3, r3, r2",
      "store_slot r3, r1, 64",
      "narrow_exact r4, r1, 16",
      "revoke r4, 8",
      "load_slot r5, r1, 64",
      "get_tag r5, r5",
      "halt r5",
    ],
    [key],
  )
  expect trial.machine.run(1000) == :halted(:number(0))
  expect trial.machine.steps() == 72
  expect trial.machine.register(4) == :pointer(trial.part(32, 48))
}

test "a key that can no longer seal is revoked like any other pointer" {
  var trial = Trial.new()
  key = trial.machine.new_key(127).offset_by(39).narrowed_exactly(1)
  trial.start(["restrict r3, r2, 0", "revoke r1, 16", "halt r0"], [key])
  expect trial.machine.run(1000) == :halted(:number(0))
  expect trial.machine.register(2) == :pointer(key)
  expect trial.machine.register(3) == :number(40)
}

test "a pointer that's stored in a revoked range and reaches outside it loads until it's wiped" {
  var trial = Trial.new()
  (wipe, loaded) = each(("", Value.pointer(trial.area)), ("store64 r0, r1, 0", Value.number(0)))
  trial.start([
    "store_slot r1, r1, 0",
    "revoke r1, 16",
    wipe,
    "narrow_exact r2, r1, 16",
    "load_slot r3, r2, 0",
    "halt r3",
  ])
  expect trial.machine.run(1000) == :halted(loaded)
}

test "a revoke that traps revokes nothing, and uses no steps" {
  var trial = Trial.new()
  bounds = trial.area.bounds
  (operands, cause) = each(
    ("r1, 1001", Cause.inexact_bounds(Bounds { base: 32, top: 1033 })),
    ("r1, 2049", Cause.out_of_bounds(Overreach { address: 32, size: 2049, bounds })),
    ("r1, -1", Cause.out_of_bounds(Overreach { address: 32, size: -1, bounds })),
    ("r1, 2048", Cause.revoking_whole_bounds),
    ("r2, 1008", Cause.revoking_whole_bounds),
    ("r3, 16", Cause.missing_permission(:store)),
    ("r4, 16", Cause.sealed),
    ("r5, 16", Cause.not_a_pointer),
    ("r6, 0", Cause.missing_permission(:store)),
    ("r7, 0", Cause.revoking_whole_bounds),
  )
  key = trial.machine.new_key()
  trial.start(
    ["narrow r2, r1, 1001", "set r5, 32", "revoke {operands}"],
    [
      trial.area,
      trial.area.restricted(1),
      trial.area.sealed_with(key),
      key,
      key,
      trial.part(40, 40),
      trial.part(32, 48),
    ],
  )
  expect trial.machine.run(1000) == :faulted(Fault { pc: trial.address_of(2), cause })
  expect trial.machine.steps() == 2
  expect trial.machine.register(2) == :pointer(trial.part(32, 1040))
  expect trial.machine.register(8) == :pointer(trial.part(32, 48))
}

test "code that revokes its own pointer faults at the next instruction, until it's started again" {
  var machine = Machine.new(4096)
  buffer = machine.allocate(64, is_executable: true)
  machine.store_bytes(buffer, 0, assemble("revoke r1, 32\nhalt r0"))

  // With 8 bytes, the next instruction would have been out of bounds too.
  machine.start(buffer.narrowed_exactly(each(32, 8)), [:pointer(buffer)])
  for steps in [65, 0, 0] {
    expect machine.run(1000) == :faulted(Fault { pc: 16, cause: :not_a_pointer })
    expect machine.steps() == steps
  }

  machine.start(buffer, [:pointer(buffer)])
  expect machine.run(1000) == :halted(:number(0))
  expect machine.steps() == 66
}
