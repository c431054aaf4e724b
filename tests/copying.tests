import tether { Cause, Fault, Instruction, Overreach, Value, assemble }
import /src/address_space { whole_address_space }
import ./helpers { Trial }

const one_to_ten: [u8] = [1, 2, 3, 4, 5, 6, 7, 8, 9, 10]

fn first_slots(trial: Trial, count: Size) -> List<Value> {
  List.filled_by(count, slot => trial.machine.load_slot(trial.area, 8 * slot))
}

test "copy_block assembles and shows like the other instructions" {
  expect assemble("copy_block r3, r1, r2 + 16") == [0x3d, 3, 1, 2, 16, 0, 0, 0]
  shown = Instruction { opcode: :copy_block, x: 3, y: 1, immediate: 16 }
  expect "{shown}" == "copy_block r3, r1, 16"
}

test "a pointer in a copied object works, and the copy changes no register" {
  var trial = Trial.new()
  trial.start([
    "set r2, 77",
    "store64 r2, r1, 0",
    "store_slot r1, r1, 8",
    "offset r3, r1, 64",
    "copy_block r3, r1, 16",
    "load_slot r4, r3, 8",
    "load64 r5, r4, 0",
    "halt r5",
  ])
  expect trial.machine.run(1000) == :halted(:number(77))
  expect trial.machine.steps() == 8
  expect trial.machine.register(1) == :pointer(trial.area)
  expect trial.machine.register(3) == :pointer(trial.area.offset_by(64))
  expect trial.machine.register(3).as_number() == 96
  expect trial.machine.register(4) == :pointer(trial.area)
}

test "pointers keep their permissions and seals through an overlapping copy" {
  var trial = Trial.new()
  key = trial.machine.new_key()
  read_only = Value.pointer(trial.area.restricted(1))
  sealed = Value.pointer(trial.area.sealed_with(key))
  for slot, held in [read_only, :number(5), sealed, :pointer(key)] {
    trial.machine.store_slot(trial.area, 8 * slot, held)
  }

  trial.start(["offset r2, r1, 8", "restrict r3, r1, 1", "copy_block r2, r3, 32", "halt r0"])
  expect trial.machine.run(1000) == :halted(:number(0))
  expect first_slots(trial, 6)
    == [read_only, read_only, :number(5), sealed, :pointer(key), :number(0)]
}

test "unaligned blocks may overlap in either direction" {
  var trial = Trial.new()
  (operands, expected) = each<(Str, List<u8>)>(
    ("r2, r1", [1, 2, 3, 1, 2, 3, 4, 5, 9, 10]),
    ("r1, r2", [4, 5, 6, 7, 8, 6, 7, 8, 9, 10]),
  )
  trial.machine.store_bytes(trial.area, 0, one_to_ten)
  trial.start(["offset r2, r1, 3", "copy_block {operands}, 5", "halt r0"])
  expect trial.machine.run(1000) == :halted(:number(0))
  expect trial.machine.load_bytes(trial.area, 0, 10) == expected
}

// r2 is 96..112, r3 may only load, r4 may only store, r5 is sealed, and r6 is at the last 8 bytes
// of memory, but reaches beyond them. The area has 1 to 10 at its start, and a pointer at 104.
fn about_to_copy(operands: Str) -> Trial {
  var trial = Trial.new()
  area = trial.area
  key = trial.machine.new_key()
  trial.machine.store_bytes(area, 0, one_to_ten)
  trial.machine.store_slot(area, 72, :pointer(area))
  others = [
    trial.part(96, 112),
    area.restricted(1),
    area.restricted(2),
    area.sealed_with(key),
    whole_address_space().offset_by(4088),
  ]
  trial.start(["copy_block {operands}", "halt r0"], others)
  trial
}

test "a copy that traps blames its source first, changes nothing, and uses no steps" {
  (large, small) = (Trial.new().area.bounds, Trial.new().part(96, 112).bounds)
  (operands, cause) = each(
    ("r2, r1, 17", Cause.out_of_bounds(Overreach { address: 96, size: 17, bounds: small })),
    ("r1, r2, 17", Cause.out_of_bounds(Overreach { address: 96, size: 17, bounds: small })),
    ("r2, r1, -1", Cause.out_of_bounds(Overreach { address: 32, size: -1, bounds: large })),
    ("r3, r1, 8", Cause.missing_permission(:store)),
    ("r2, r4, 8", Cause.missing_permission(:load)),
    ("r0, r4, 8", Cause.missing_permission(:load)),
    ("r2, r5, 8", Cause.sealed),
    ("r5, r1, 0", Cause.sealed),
    ("r0, r1, 0", Cause.not_a_pointer),
    ("r5, r0, 0", Cause.not_a_pointer),
    ("r6, r1, 9", Cause.no_such_memory(4088)),
    ("r0, r6, 9", Cause.no_such_memory(4088)),
  )
  var trial = about_to_copy(operands)
  (pc, before) = (trial.machine.pc(), first_slots(trial, 256))
  expect trial.machine.run(1000) == :faulted(Fault { pc, cause })
  expect trial.machine.steps() == 0
  expect first_slots(trial, 256) == before
}

test "a copy may be empty or fill its destination, and needs just one permission at each end" {
  var trial = about_to_copy(each("r2, r1, 0", "r2, r1, 16", "r4, r3, 2048", "r6, r1, 8"))
  expect trial.machine.run(1000) == :halted(:number(0))
}

test "a pointer can't be put together from pieces, even its own" {
  var trial = Trial.new()
  copies = each(
    "copy_block r2, r1, 4\noffset r3, r1, 4\noffset r4, r2, 4\ncopy_block r4, r3, 4",
    "offset r3, r1, 17\ncopy_block r3, r1, 8\ncopy_block r2, r3, 8",
    "store_slot r1, r2, 0\ncopy_block r2, r1, 7",
  )
  trial.start([
    "store_slot r1, r1, 0",
    "offset r2, r1, 64",
    copies,
    "load_slot r5, r2, 0",
    "halt r5",
  ])
  expect trial.machine.run(1000) == :halted(:number(Int.wrap(trial.area.bits())))
}

test "revoking reaches a copied pointer, and copying doesn't bring back a revoked one" {
  var trial = Trial.new()
  trial.machine.store_slot(trial.area, 0, :pointer(trial.part(32, 48)))
  lines = each("copy_block r2, r1, 8\nrevoke r1, 16", "revoke r1, 16\ncopy_block r2, r1, 8")
  trial.start([lines, "load_slot r3, r2, 0", "halt r3"], [trial.part(96, 112)])
  expect trial.machine.run(1000) == :halted(:number(Int.wrap(trial.part(32, 48).bits())))
}

test "a copy uses a step for each whole 64 bytes" {
  var trial = Trial.new()
  (size, steps) = each((0, 2), (63, 2), (64, 3), (1001, 17))
  trial.start(["copy_block r2, r1, {size}", "halt r0"], [trial.area.offset_by(1024)])
  expect trial.machine.run(1000) == :halted(:number(0))
  expect trial.machine.steps() == steps
}
