import tether { Bounds, Cause, Fault }
import ./helpers { Trial, run_lines }

test "the last bytes of an object can be used, and one more traps" {
  (bits, size, loaded) = each((8, 1, 0xfe), (16, 2, 0xfffe), (32, 4, 0xffff_fffe), (64, 8, -2))
  setup = "narrow r1, r1, 10\nset r2, -2\nset r3, {10 - size}"
  expect run_lines([setup, "store{bits} r2, r1, r3", "load{bits} r4, r1, r3", "halt r4"])
    == "{loaded}"

  access = "{size.with_noun("byte", "bytes")} at 0x{(0x100b - size).hex(1)}"
  expect run_lines([setup, "{each("load", "store")}{bits} r2, r1, r3 + 1"])
    == "fault at 0x20: out of bounds: {access}, outside 0x1000..0x100a"
}

test "a pointer can't be forged from its address or its bits" {
  forgery = each("set r2, 0x1000", "add r2, r1, 0", "set r2, r1", "load64 r2, r1, 0")
  through_memory = "store_slot r2, r1, 8\nload_slot r2, r1, 8"
  expect run_lines(["store_slot r1, r1, 0", forgery, through_memory, "load8 r3, r2, 0"])
    == "fault at 0x28: not a genuine pointer"
}

test "writing any byte of a stored pointer clears its tag, and writing beside it doesn't" {
  at = each(7..17)
  rewrite = "load8 r2, r1, {at}\nstore8 r2, r1, {at}"
  tag = run_lines(["store_slot r1, r1, 8", rewrite, "load_slot r2, r1, 8\nget_tag r2, r2\nhalt r2"])
  expect tag == if 8 <= at < 16 { "0" } else { "1" }
}

test "a slot has to be aligned" {
  expect run_lines(["{each("load", "store")}_slot r1, r1, 4"])
    == "fault at 0x8: 0x1004 isn't a multiple of 8"
}

test "narrow rounds where narrow_exact traps" {
  expect run_lines(["offset r1, r1, 1", "narrow r1, r1, 0x100", "halt r1"])
    == "pointer to 0x1000..0x1104"
  expect run_lines(["offset r1, r1, 1", "narrow_exact r1, r1, 0x100"])
    == "fault at 0x10: the bounds 0x1001..0x1101 can't be represented exactly"
}

test "narrow can round down over a header, and narrow_exact traps instead" {
  var trial = Trial.new()
  opcode = each("narrow", "narrow_exact")
  trial.start([
    "set r3, 77",
    "store64 r3, r1, 0",
    "offset r4, r1, 8",
    "{opcode} r4, r4, 1024",
    "load64 r5, r4, -8",
    "halt r5",
  ])
  if opcode == "narrow" {
    expect trial.machine.run(1000) == :halted(:number(77))
    expect trial.machine.register(4) == :pointer(trial.part(32, 1072).offset_by(8))
  } else {
    cause = Cause.inexact_bounds(Bounds { base: 40, top: 1064 })
    expect trial.machine.run(1000) == :faulted(Fault { pc: trial.address_of(3), cause })
  }
}

test "a narrowed pointer can't be widened again" {
  expect run_lines(["narrow r1, r1, 16", "{each("narrow", "narrow_exact")} r1, r1, 17"])
    == "fault at 0x10: out of bounds: 17 bytes at 0x1000, outside 0x1000..0x1010"
}

test "a fault at the lowest number can be shown" {
  expect run_lines(["set r2, 1", "shl r2, r2, 63", "narrow r1, r1, r2"])
    == "fault at 0x18: out of bounds: -9,223,372,036,854,775,808 bytes at 0x1000, outside 0x1000..0x41000"
}

test "a pointer keeps its bounds in memory as far as it can stray, and traps beyond that" {
  through_memory = "store_slot r2, r1, 0\nload_slot r2, r1, 0\nhalt r2"
  (distance, expected) = each(
    (-129, "fault at 0x10: 0xf7f is too far from the pointer's bounds"),
    (-128, "pointer to 0x1000..0x1010"),
    (383, "pointer to 0x1000..0x1010"),
    (384, "fault at 0x10: 0x1180 is too far from the pointer's bounds"),
  )
  expect run_lines(["narrow r2, r1, 16", "offset r2, r2, {distance}", through_memory]) == expected
}

test "a read-only pointer stays read-only" {
  expect run_lines(["restrict r1, r1, 1", "restrict r1, r1, -1", "store8 r0, r1, 0"])
    == "fault at 0x18: the pointer has no permission to store"
}

test "a program can inspect a pointer, and ask how to lay an object out" {
  (question, answer) = each(
    ("get_base r2, r1", "4096"),
    ("get_length r2, r1", "262144"),
    ("get_permissions r2, r1", "3"),
    ("padded_length r2, 1001", "1008"),
    ("alignment_for r2, 1001", "8"),
    ("alignment_for r2, 1017", "16"),
    (
      "padded_length r2, -5",
      "fault at 0x10: out of bounds: -5 bytes at 0x0, outside 0x0..0xfe000000",
    ),
  )
  expect run_lines(["offset r1, r1, 5", question, "halt r2"]) == answer
}
