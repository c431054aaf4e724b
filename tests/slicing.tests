// A host that shares its time among programs runs each of them in slices.
import ./trial { Trial }

// The revoke uses 65 steps.
const revoke_then_halt: [Str] = ["revoke r1, 16", "set r2, 7", "halt r2"]

test "a revoke takes as many steps in slices as in one run" {
  var trial = Trial.new()
  start = trial.start(revoke_then_halt)
  var whole = copy trial.machine
  expect whole.run(1000) == :halted(:number(7))
  expect whole.steps() == 67

  for _ in 0..6 {
    expect trial.machine.run(10) == :out_of_steps
    expect trial.machine.steps() == 10
    expect trial.machine.register(2) == :number(0) and trial.machine.pc() == start + 8
  }

  expect trial.machine.run(10) == :halted(:number(7))
  expect trial.machine.steps() == 7
}

test "a copy takes as many steps in slices as in one run" {
  var trial = Trial.new()
  start = trial.start(["copy_block r2, r1, 1001", "halt r0"], [trial.area.offset_by(1024)])
  for limit in [1, 0, 15] {
    expect trial.machine.run(limit) == :out_of_steps
    expect trial.machine.steps() == limit and trial.machine.pc() == start + 8
  }

  expect trial.machine.run(1) == :halted(:number(0))
  expect trial.machine.steps() == 1
}
