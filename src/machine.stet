// A processor and its memory, as the host sees them. The host hands out the first pointers, and a
// program can only derive others from those.
part slicing_proof

import ./bounds { Address, Bounds, Length, alignment_for, padded_length }
import ./fault { Cause }
import ./instruction { Register, instruction_size, register_count }
import ./memory { Memory, slot_size }
import ./pointer { Permission, Pointer, max_seal }
import ./processor { Outcome, Processor }
import ./value { Value }

// Nothing is allocated at address 0, so a program can use the number 0 for null.
const first_address = slot_size

pub type Machine {
  cpu: Processor,
  ram: Memory,
  next_free: Address,
  last_seal: u8 = 0,
  last_steps: Size = 0,
}
  // Memory and seals that have been handed out are never handed out again.
  claim every method {
    @next_free >= old @next_free and @last_seal >= old @last_seal
  }

pub data OutOfMemory { size: Size }

pub OutOfMemory is Shown {
  fn text(self) -> Text {
    "the machine has no room for {@size.with_noun("byte", "bytes")}"
  }
}

// A key for more seals than this would have rounded bounds, which could overlap another key's.
pub type SealCount = Int where 1 <= it <= 127

pub data OutOfSeals {}

pub OutOfSeals is Shown {
  fn text(self) -> Text { "the machine has too few of its {max_seal} seals left" }
}

pub fn Machine.new(memory_size: Length) -> Machine {
  Machine { cpu: Processor.idle(), ram: Memory.new(memory_size), next_free: first_address }
}

// A machine that's just large enough to allocate objects of these sizes, in this order.
pub fn Machine.with_room_for(sizes: [Size]) -> Machine fails OutOfMemory {
  var end: Address = first_address
  for size in sizes { end = place(size, end, bounds.max_address).top }
  Machine.new(end)
}

// Finds exact bounds for an object between `start` and `limit`. A large one is aligned and padded,
// since rounding its bounds instead would let it reach its neighbors.
fn place(size: Size, start: Address, limit: Size) -> Bounds fails OutOfMemory {
  claim if succeeds { result.is_representable() }

  length = Length.of(size) else fail OutOfMemory { size }
  base = start.round_up(max(alignment_for(length), slot_size))
  top = Address.of(base + padded_length(length)) else fail OutOfMemory { size }
  if top > limit { fail OutOfMemory { size } }
  proof bounds.padded_object_is_exact(length, Bounds { base, top })
  Bounds { base, top }
}

// Returns a pointer that can load and store at least `size` zeroed bytes, which no earlier
// allocation reaches. They're never reused. A program can run what it writes to executable ones.
pub fn Machine.allocate(edit self, size: Size, is_executable: Bool = false) -> Pointer
    fails OutOfMemory {
  claim if succeeds {
    old @next_free <= result.bounds.base
      and result.bounds.base + size <= result.bounds.top
      and result.bounds.top == @next_free
  } else {
    @next_free == old @next_free
  }

  claim if succeeds {
    result.may_only(if is_executable { [:load, :store, :execute] } else { [:load, :store] })
  }

  claim identical(self, Machine { ..old self, next_free: @next_free })

  range = place(size, @next_free, @ram.bytes.size)
  @next_free = range.top
  execute = if is_executable { Permission.execute.mask } else { 0 }
  Pointer.root(range, Permission.load.mask | Permission.store.mask | execute)
}

// Copies a program into memory, and returns a pointer that can only run it.
pub fn Machine.load_program(edit self, program: [u8]) -> Pointer fails OutOfMemory {
  claim if succeeds { result.may_only([:execute]) }
  claim if succeeds {
    old @next_free <= result.bounds.base and result.bounds.top == @next_free
  }

  claim if succeeds {
    @ram.only_changed_in(old @ram, result.bounds.base, result.bounds.top)
  }

  // A last instruction that's cut short is left out, or the padding could complete it.
  instructions = program[..program.size.round_down(instruction_size)]
  range = @allocate(instructions.size).bounds
  @ram.store_bytes(range.base, instructions)
  Pointer.root(range, Permission.execute.mask)
}

// Returns a key to `count` seals that no other key of this machine has. Its address chooses one.
pub fn Machine.new_key(edit self, count: SealCount = 1) -> Pointer fails OutOfSeals {
  claim succeeds == (old @last_seal + count <= 255)
  claim if succeeds {
    result.bounds.base > old @last_seal and result.bounds.top == @last_seal + 1
  }

  // Seals' numbers are addresses too, so any other permission would reach the memory there.
  claim if succeeds { result.may_only([:seal]) and result.bounds.length() == count }

  if count > max_seal - @last_seal { fail OutOfSeals {} }
  first = Int(@last_seal) + 1
  @last_seal += u8(count)
  Pointer.root(Bounds { base: first, top: first + count }, Permission.seal.mask)
}

// Gets ready to run from `entry`, with the arguments in r1 and up, and 0 in the other registers.
// Memory stays as it is, and no steps are owed.
pub fn Machine.start(edit self, entry: Pointer, arguments: [Value]) fails Cause {
  require arguments.size < register_count
  claim succeeds
    == ((old @ram).permits(entry, :execute, entry.address, 8) and entry.address % 8 == 0)
  claim if succeeds { @cpu.starts_with(entry, arguments) } else { identical(self, old self) }
  claim identical(@ram, old @ram)

  @cpu = Processor.new(@ram, entry, arguments)
  @last_steps = 0
}

// Runs for at most `max_steps` steps. Each instruction is one, but a `revoke` adds one for each
// whole 64 bytes of memory, and a `copy_block` for each that it copies. If too few are left, it
// still finishes, and later runs pay the rest before anything else. After a halt or a fault, `pc`
// is still at that instruction.
pub fn Machine.run(edit self, max_steps: Size) -> Outcome {
  claim never panics
  claim terminates
  claim never allocates
  claim @cpu.stayed_confined(@ram, old @cpu, old @ram)
  claim @cpu.ended_run(@ram, old @cpu, old @ram, max_steps, result, @steps())
  claim @steps() <= max_steps and (result != :out_of_steps or @steps() == max_steps)

  // A run that has no steps left after paying runs no instruction.
  spec owed = (old self).steps_owed()

  claim if max_steps <= owed {
    result == :out_of_steps
      and @steps_owed() == owed - max_steps
      and @pc() == (old self).pc()
      and identical(@cpu.registers, old @cpu.registers)
      and identical(@ram, old @ram)
  }

  (outcome, steps) = @cpu.run(edit @ram, max_steps)
  @last_steps = steps
  outcome
}

// Revokes every pointer in the machine whose bounds lie wholly inside this one's. Any permission to
// load, store or execute is enough. Copies that the host keeps outside the machine still work.
pub fn Machine.revoke(edit self, target: Pointer) fails Cause {
  spec start = target.bounds.base
  spec end = target.bounds.top

  claim succeeds
    == (target.seal == 0
      and not target.allows(:seal)
      and (target.allows(:load) or target.allows(:store) or target.allows(:execute)))
  claim if succeeds {
    @cpu.only_revoked(@ram, old @cpu, old @ram, start, end)
  } else {
    identical(self, old self)
  }

  // A key's bounds aren't memory, and everything that's derived from a key lies within it.
  claim every key: Pointer {
    if key.may_only([:seal]) and target.is_within(key) { fails }
  }

  claim if succeeds { not @cpu.holds_any_in(@ram, start, end) }
  claim identical(self, Machine { ..old self, cpu: @cpu, ram: @ram })

  if target.is_sealed() { fail :sealed }

  // A pointer with no permissions may once have been a key.
  if target.allows(:seal) or target.permissions == 0 { fail :revoking_a_key }
  @cpu.revoke(edit @ram, target.bounds)
}

pub fn Machine.register(self, number: Register) -> Value { @cpu.registers.get(number) }

// The address of the next instruction.
pub fn Machine.pc(self) -> Address { @cpu.pc }

// How many steps the last call of `run` used. A halt counts, as do the owed steps that it paid. An
// instruction that faults doesn't.
pub fn Machine.steps(self) -> Int { @last_steps }

// How many steps later runs have to pay before the next instruction. To run exactly one
// instruction, allow one step more than this.
pub fn Machine.steps_owed(self) -> Size { @cpu.steps_owed }

// The host reaches memory through pointers too, with the same checks as a program.

pub fn Machine.load_bytes(self, through: Pointer, offset: Int, size: Size) -> List<u8> fails Cause {
  spec start = through.address + offset

  claim succeeds == @ram.permits(through, :load, start, size)
  claim if succeeds { result == @ram.bytes[start..start + size] }

  at = @ram.locate(through, :load, offset, size)
  copy @ram.bytes[at..at + size]
}

pub fn Machine.store_bytes(edit self, through: Pointer, offset: Int, contents: [u8]) fails Cause {
  spec start = through.address + offset
  spec end = start + contents.size

  claim succeeds == (old @ram).permits(through, :store, start, contents.size)
  claim if fails { identical(self, old self) }
  claim if succeeds {
    @ram.only_changed_in(old @ram, start, end) and @ram.bytes[start..end] == contents
  }

  claim if succeeds { @ram.only_lost_tags_in(old @ram, start, end) }

  at = @ram.locate(through, :store, offset, contents.size)
  @ram.store_bytes(at, contents)
}

pub fn Machine.load_slot(self, through: Pointer, offset: Int) -> Value fails Cause {
  spec start = through.address + offset

  claim succeeds == (@ram.permits(through, :load, start, 8) and start % 8 == 0)
  claim if succeeds { result == @ram.load_slot(start) }

  @ram.load_slot(@ram.locate_slot(through, :load, offset))
}

pub fn Machine.store_slot(edit self, through: Pointer, offset: Int, stored: Value) fails Cause {
  spec start = through.address + offset

  claim succeeds == ((old @ram).permits(through, :store, start, 8) and start % 8 == 0)
  claim if fails { identical(self, old self) }
  claim if succeeds {
    @ram.only_changed_in(old @ram, start, start + 8) and @ram.load_slot(start) == stored
  }

  at = @ram.locate_slot(through, :store, offset)
  @ram.store_slot(at, stored)
}
