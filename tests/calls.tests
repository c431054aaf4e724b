import tether { Fault, Machine, Permission }
import ./helpers { Trial, load, run_lines, summary }

test "a recursive function keeps its return pointers on a stack" {
  factorial = """
      call r30, factorial
      halt r3
    factorial:
      set r3, 1
      beq r2, r0, done
      store_slot r30, r1, 0
      store_slot r2, r1, 8
      offset r1, r1, 16
      sub r2, r2, 1
      point_to r4, factorial
      call_to r30, r4
      offset r1, r1, -16
      load_slot r30, r1, 0
      load_slot r2, r1, 8
      mul r3, r3, r2
    done:
      jump_to r30
    """
  expect run_lines(["narrow r1, r1, 160", "set r2, 10", factorial]) == "3628800"
  expect run_lines(["narrow r1, r1, 160", "set r2, 11", factorial])
    == "fault at 0x38: out of bounds: 8 bytes at 0x10a0, outside 0x1000..0x10a0"
}

test "a call can link to the register that holds its target" {
  expect run_lines(["point_to r2, f", "call_to r2, r2", "halt r3", "f: set r3, 7", "jump_to r2"])
    == "7"
}

test "a bad target traps at the jump" {
  (target, message) = each(
    ("set r2, 8", "not a genuine pointer"),
    ("move r2, r1", "the pointer has no permission to execute"),
    ("point_to r2, 4", "0xc isn't a multiple of 8"),
    ("point_to r2, 16", "out of bounds: 8 bytes at 0x18, outside 0x8..0x18"),
  )
  expect run_lines([target, each("jump_to r2", "call_to r3, r2")]) == "fault at 0x10: {message}"
}

test "a branch checks its target only if it's taken" {
  var trial = Trial.new()
  trial.start(["bne r0, r0, 4", "halt r0"])
  expect trial.machine.run(1000) == :halted(:number(0))
  expect trial.machine.steps() == 2

  trial.start(["beq r0, r0, 4", "halt r0"])
  pc = trial.address_of(0)
  expect trial.machine.run(1000) == :faulted(Fault { pc, cause: :misaligned(pc + 4) })
  expect trial.machine.steps() == 0
}

test "a callee can move its return pointer, which is unsealed and has the caller's bounds" {
  var trial = Trial.new()
  key = trial.machine.new_key()
  callee = load(edit trial.machine, ["offset r30, r30, 8", "jump_to r30"])
  trial.start(["call_to r30, r3", "halt r0", "halt r30"], [key, callee])
  :halted(:pointer(link)) = trial.machine.run(1000) else panic("the caller returned no pointer")
  expect trial.machine.steps() == 4 and trial.machine.pc() == trial.address_of(2)
  expect link.address == trial.address_of(2) and link.bounds == trial.entry().bounds
  expect not link.is_sealed() and link.permissions == Permission.execute.mask
}

test "code that's entered through a narrow pointer can't branch out of it" {
  expect run_lines(["point_to r2, f", "narrow r2, r2, 8", "jump_to r2", "f: jump 8", "halt r0"])
    == "fault at 0x20: out of bounds: 8 bytes at 0x28, outside 0x20..0x28"
}

test "a program can run code that it wrote to executable memory" {
  var machine = Machine.new(256)
  entry = load(edit machine, ["set r3, 0x0201  ; halt r2", "store64 r3, r1, 0", "jump_to r1"])
  buffer = machine.allocate(8, is_executable: true)
  machine.start(entry, [:pointer(buffer), :number(42)])
  expect summary(machine.run(9)) == "42"
}
