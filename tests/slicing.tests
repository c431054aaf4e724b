// A host that shares its time among programs runs each of them in slices. A revoke or a copy that
// a slice can't pay for still finishes, and the rest of its steps are owed.
import tether { Fault, Value }
import ./helpers { Trial, start }

// The revoke uses 65 steps.
const revoke_then_halt: [Str] = ["revoke r1, 16", "set r2, 7", "halt r2"]

test "a revoke takes as many steps in slices as in one run" {
  var trial = Trial.new()
  trial.start(revoke_then_halt)
  var whole = copy trial.machine
  expect whole.run(1000) == :halted(:number(7))
  expect whole.steps() == 67

  for owed in [55, 45, 35, 25, 15, 5] {
    expect trial.machine.run(10) == :out_of_steps
    expect trial.machine.steps() == 10 and trial.machine.steps_owed() == owed
    expect trial.machine.register(2) == :number(0) and trial.machine.pc() == trial.address_of(1)
  }

  expect trial.machine.run(10) == :halted(:number(7))
  expect trial.machine.steps() == 7 and trial.machine.steps_owed() == 0
}

test "a loop of revokes stops at the limit, and the last one still finishes" {
  var trial = Trial.new()
  trial.start(["again: revoke r1, 16", "jump again"], [trial.part(32, 48)])
  (limit, next) = each((1, 1), (64, 1), (65, 1), (66, 0), (67, 1), (1000, 1))
  expect trial.machine.run(limit) == :out_of_steps
  expect trial.machine.steps() == limit and trial.machine.pc() == trial.address_of(next)
  expect trial.machine.register(2) == :number(32)
}

test "a revoke uses a step for each whole 64 bytes of memory, and the next run pays the rest" {
  (memory_size, steps) = each((4095, 64), (4096, 65), (4159, 65), (4160, 66))
  var trial = Trial.new(memory_size)
  trial.start(["revoke r1, 16", "revoke r1, 16", "halt r0"], [trial.part(32, 48)])
  expect trial.machine.run(0) == :out_of_steps
  expect trial.machine.register(2) is :pointer(_)
  expect trial.machine.run(1) == :out_of_steps
  expect trial.machine.steps_owed() == steps - 1
  expect trial.machine.run(1000) == :halted(:number(0))
  expect trial.machine.steps() == (steps - 1) + steps + 1
}

test "a copy with too few steps still finishes, and takes as many in slices as in one run" {
  var trial = Trial.new()
  contents = List.filled_by(1001, i => u8(1 + i % 255))
  trial.machine.store_bytes(trial.area, 0, contents)
  trial.start(["copy_block r2, r1, 1001", "halt r0"], [trial.area.offset_by(1024)])
  expect trial.machine.run(0) == :out_of_steps
  expect trial.machine.load_bytes(trial.area, 1024, 1) == [0]

  var unpaid = 16  // The copy uses this many steps.
  for limit in each<List<Size>>([1], [15], [16], [1, 0, 15]) {
    unpaid -= limit
    expect trial.machine.run(limit) == :out_of_steps
    expect trial.machine.steps() == limit and trial.machine.steps_owed() == unpaid
    expect trial.machine.pc() == trial.address_of(1)
    expect trial.machine.load_bytes(trial.area, 1024, 1001) == contents
  }

  expect trial.machine.run(unpaid + 1) == :halted(:number(0))
  expect trial.machine.steps() == unpaid + 1
}

test "starting a program clears what's owed, but a refused start and the host's revoke don't" {
  var trial = Trial.new()
  trial.start(revoke_then_halt)
  expect trial.machine.run(10) == :out_of_steps

  trial.machine.revoke(trial.area)
  expect trial.machine.start(trial.area, []) fails :missing_permission(:execute)
  expect trial.machine.steps_owed() == 55

  start(edit trial.machine, trial.entry(), [trial.area])
  expect trial.machine.steps_owed() == 0
  expect trial.machine.run(1000) == :halted(:number(7))
  expect trial.machine.steps() == 67
}

test "a program that's withdrawn pays what it owes before it faults" {
  var trial = Trial.new()
  trial.start(revoke_then_halt)
  expect trial.machine.run(10) == :out_of_steps

  trial.machine.revoke(trial.entry())
  for steps in [55, 0] {
    expect trial.machine.run(1000)
      == :faulted(Fault { pc: trial.address_of(1), cause: :not_a_pointer })
    expect trial.machine.steps() == steps
  }
}

type Action = count | revoke | copy_words(u8) | store_pointer | divide_by_zero | halt

// The test starts again for each slice, so a long list of them would be slow.
type Slices = List<u8> where it.size <= 20
type Actions = List<Action> where it.size <= 20

fn line_for(action: Action) -> Text {
  match action {
    :count => "add r3, r3, 1"
    :revoke => "revoke r2, 16"
    :copy_words(count) => "copy_block r2, r1, {4 * Int(count)}"
    :store_pointer => "narrow r4, r2, 8\nstore_slot r4, r1, 0"
    :divide_by_zero => "div r3, r3, 0"
    :halt => "halt r3"
  }
}

fn state_of(trial: Trial) -> (Int, Int, List<Value>, List<Value>) {
  registers = List.filled_by(32, number => trial.machine.register(u8(number)))
  slots = List.filled_by(256, slot => trial.machine.load_slot(trial.area, 8 * slot))
  (trial.machine.pc(), trial.machine.steps_owed(), registers, slots)
}

test "after each slice, a loop is where one run would be" (actions: Actions, slices: Slices) {
  var started = Trial.new(1 << 13)
  body = actions.map(line_for).join("\n")
  started.start(["again:", body, "jump again"], [started.area.offset_by(1024)])

  var sliced = copy started, total: Size = 0, used = 0
  for limit in slices {
    outcome = sliced.machine.run(limit)
    expect sliced.machine.steps() <= limit
    total += limit
    used += sliced.machine.steps()

    var whole = copy started
    expect outcome == whole.machine.run(total)
    expect used == whole.machine.steps()
    expect state_of(sliced) == state_of(whole)
    if outcome != :out_of_steps { return }
  }
}
