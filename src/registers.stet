// The register file. Each register's number is kept apart from its tag and bounds, so that
// arithmetic can read it without testing the tag.
import ./bounds { Bounds }
import ./fault { Cause }
import ./instruction { Register, register_count }
import ./pointer { Pointer, Right }
import ./value { Value }

internal type Registers {
  numbers: [Int; register_count] = [0; register_count],
  pointers: [Pointer?; register_count] = [none; register_count],
}
  claim @numbers[0] == 0 and @pointers[0] is none
  claim every register in 0..register_count {
    if @pointers[register] is some(held) { @numbers[register] == held.address }
  }

internal fn Registers.zeroed() -> Registers { Registers {} }

internal inline fn Registers.get(self, register: Register) -> Value {
  if @pointers[register] is some(genuine) { :pointer(genuine) } else { :number(@numbers[register]) }
}

// What arithmetic sees, which for a pointer is its address.
internal inline fn Registers.number(self, register: Register) -> Int { @numbers[register] }

internal inline fn Registers.pointer(self, register: Register) -> Pointer fails Cause {
  @pointers[register] else fail :not_a_pointer
}

// r0 is always 0.
internal inline fn Registers.set(edit self, register: Register, content: Value) {
  claim every right: Right {
    if (old self).lack(right) and content.lacks(right) { @lack(right) }
  }

  if register == 0 { return }
  @numbers[register] = content.as_number()
  @pointers[register] = if content is :pointer(genuine) { genuine } else { none }
}

// Each pointer that's revoked leaves its address, as a number.
internal fn Registers.revoke(edit self, range: Bounds) {
  claim @only_revoked(old self, range.base, range.top)
  claim every right: Right {
    if (old self).lack(right) { @lack(right) }
  }

  for register in 0..register_count {
    if @pointers[register] is some(held) and held.is_revoked_by(range) {
      @pointers[register] = none
    }
  }
}

// Each pointer that lay in start..end is now its address, and the rest are as they were before.
internal spec fn Registers.only_revoked(self, before: Registers, start: Int, end: Int) -> Bool {
  every register in 0..register_count {
    held = before.get(u8(register))
    @get(u8(register))
      == if held.lies_in(start, end) { Value.number(held.as_number()) } else { held }
  }
}

internal proof fn revoking_has_one_result(
  before: Registers,
  first: Registers,
  second: Registers,
  start: Int,
  end: Int,
) {
  require first.only_revoked(before, start, end), second.only_revoked(before, start, end)
  claim identical(first, second)
}

internal spec fn Registers.lack(self, right: Right) -> Bool {
  every register in 0..register_count {
    not (@pointers[register] is some(held) and held.grants(right))
  }
}
