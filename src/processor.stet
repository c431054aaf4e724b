// The registers, and the loop that runs instructions. Each instruction makes all of its checks
// before it changes anything, which is what keeps faults precise.
part processor_rules

import ./bounds { Address, Bounds, Length }
import ./fault { Cause, Fault, Overreach }
import ./instruction { Instruction, Register, instruction_size, register_count }
import ./memory { Memory, Width }
import ./pointer { Permission, Pointer, Right, all_permissions, open_pair }
import ./registers { Registers }
import ./value { Value }

// Where a protected call puts the object that it opened.
const object_register = 31

// A `revoke` searches all of memory, and a `copy_block` can be as long. Each uses an extra step for
// each this many bytes.
const bytes_per_step = 64

// How a run ended. A program that's out of steps carries on when it's run again.
pub type Outcome = halted(Value) | faulted(Fault) | out_of_steps

internal type Processor {
  internal readonly registers: Registers = Registers.zeroed(),
  // The pointer that the running code was entered through. Its bounds limit fetches and branches.
  code: Pointer,
  // Revoking that pointer also empties its bounds, so only a fetch that fails has to look at this.
  is_code_revoked: Bool = false,
  internal readonly pc: Address,
  // The extra steps of the last `revoke` or `copy_block` that no run has paid yet.
  internal readonly steps_owed: Size = 0,
}
  // Its permission was checked on entry, so a fetch only has to check its bounds.
  claim @code.seal == 0 and @code.allows(:execute)
  claim if @is_code_revoked { @code.bounds.length() == 0 }

fn no_code() -> Pointer {
  Pointer.root(Bounds { base: 0, top: 0 }, Permission.execute.mask)
}

// A processor that has no code, and so faults at once.
internal fn Processor.idle() -> Processor { Processor { code: no_code(), pc: 0 } }

// A processor that's about to run the instruction at `entry`, with the arguments in r1 and up.
internal fn Processor.new(memory: Memory, entry: Pointer, arguments: [Value]) -> Processor
    fails Cause {
  require arguments.size < register_count
  claim if succeeds { result.starts_with(entry, arguments) }

  var started = Processor { code: entry, pc: memory.locate_slot(entry, :execute, 0) }
  for index, argument in arguments { started.registers.set(u8(index + 1), argument) }
  started
}

// Returns how the run ended, and how many steps it used.
internal fn Processor.run(edit self, edit memory: Memory, max_steps: Size) -> (Outcome, Size) {
  claim terminates
  claim never allocates
  claim result.1 <= max_steps and (result.0 != :out_of_steps or result.1 == max_steps)
  claim @ended_run(memory, old self, old memory, max_steps, result.0, result.1)
  claim @stayed_confined(memory, old self, old memory)

  var used: Size = 0
  loop {
    decreases max_steps - used
    invariant identical((old self).after(old memory, max_steps), @after(memory, max_steps - used))

    used += @pay(max_steps - used)
    (outcome, steps) = @run_until_costly(edit memory, max_steps - used)
    used += steps
    if outcome is some(ending) { return (ending, used) }
    if used == max_steps { return (:out_of_steps, used) }
  }
}

// Pays as many of the steps that are owed as it can, and returns how many that was.
fn Processor.pay(edit self, available: Size) -> Size {
  paid = min(@steps_owed, available)
  @steps_owed -= paid
  paid
}

// Returns an outcome only for a halt or a fault. Otherwise the program can go on, and this stopped
// at `max_steps`, or after a `revoke` or a `copy_block`, whose extra steps are then owed. With a
// `revoke` inside this loop, and not at its exit, every other instruction is a tenth slower.
fn Processor.run_until_costly(edit self, edit memory: Memory, max_steps: Size) -> (Outcome?, Size) {
  proved require @steps_owed == 0 or max_steps == 0
  claim result.1 <= max_steps
  claim @stayed_confined(memory, old self, old memory)
  claim if result.0 is some(outcome) {
    outcome != :out_of_steps
      and @ended_run(memory, old self, old memory, max_steps, outcome, result.1)
  } else {
    result.1 >= min(1, max_steps)
      and identical((old self).after(old memory, max_steps), @after(memory, max_steps - result.1))
  }

  for done in 0..max_steps {
    // What each step keeps, the whole run keeps.
    invariant @stayed_confined(memory, old self, old memory)
    invariant identical((old self).after(old memory, max_steps), @after(memory, max_steps - done))

    next = @step(edit memory) catch cause { return (:faulted(Fault { pc: @pc, cause }), done) }

    match next {
      :go_to(pc) => @pc = pc
      :costly(pc, extra_steps) => {
        @pc = pc
        @steps_owed = extra_steps
        return (none, done + 1)
      }
      :halt(register) => return (:halted(@registers.get(register)), done + 1)
    }
  }

  (none, max_steps)
}

// A costly instruction goes on to an address too, but uses this many extra steps.
type Next = go_to(Address) | costly(Address, Size) | halt(Register)

// What each instruction does. The claims about them all are on `step`, below.
inline fn Processor.execute(edit self, edit memory: Memory, instruction: Instruction) -> Next
    fails Cause {
  Instruction { opcode, x, y, z, immediate } = instruction
  n = @number(z) +% Int(immediate)

  match opcode {
    :halt => return :halt(x)
    :move => @set(x, @registers.get(y))
    :set => @set(x, :number(n))

    :add => @set(x, :number(@number(y) +% n))
    :sub => @set(x, :number(@number(y) -% n))
    :mul => @set(x, :number(@number(y) *% n))
    :div => @set(x, :number(quotient(@number(y), n)))
    :divu => @set(x, :number(unsigned_quotient(@number(y), n)))
    :rem => @set(x, :number(@number(y) -% quotient(@number(y), n) *% n))
    :remu => @set(x, :number(@number(y) -% unsigned_quotient(@number(y), n) *% n))
    :bit_and => @set(x, :number(@number(y) & n))
    :bit_or => @set(x, :number(@number(y) | n))
    :bit_xor => @set(x, :number(@number(y) ^ n))
    :shl => @set(x, :number(@number(y) <<% (n & 63)))
    :shr => @set(x, :number(Int.wrap(@unsigned(y) >> (n & 63))))
    :sar => @set(x, :number(@number(y) >> (n & 63)))

    :beq => if @number(x) == @number(y) { return @branch(n) }
    :bne => if @number(x) != @number(y) { return @branch(n) }
    :blt => if @number(x) < @number(y) { return @branch(n) }
    :bge => if @number(x) >= @number(y) { return @branch(n) }
    :bltu => if @unsigned(x) < @unsigned(y) { return @branch(n) }
    :bgeu => if @unsigned(x) >= @unsigned(y) { return @branch(n) }
    :jump => return @branch(n)
    :jump_to => return @enter(memory, @pointer(y), link: 0)
    :call => {
      next = @branch(n)
      @set(x, @code_at(instruction_size))
      return next
    }
    :call_to => return @enter(memory, @pointer(y), link: x)
    :point_to => @set(x, @code_at(n))
    :invoke => {
      (target, object) = open_pair(@pointer(y), @pointer(z))
      next = @enter(memory, target, link: x)

      // This comes last, so that a caller can't replace the object by linking to its register.
      @set(object_register, :pointer(object))
      return next
    }

    :load8 => @set(x, @load(memory, y, n, 1))
    :load16 => @set(x, @load(memory, y, n, 2))
    :load32 => @set(x, @load(memory, y, n, 4))
    :load64 => @set(x, @load(memory, y, n, 8))
    :load_slot => @set(x, memory.load_slot(memory.locate_slot(@pointer(y), :load, n)))
    :store8 => @store(edit memory, y, n, 1, @number(x))
    :store16 => @store(edit memory, y, n, 2, @number(x))
    :store32 => @store(edit memory, y, n, 4, @number(x))
    :store64 => @store(edit memory, y, n, 8, @number(x))
    :store_slot => memory.store_slot(memory.locate_slot(@pointer(y), :store, n), @registers.get(x))
    :copy_block => {
      @copy_block(edit memory, x, y, n)
      return :costly(@pc + instruction_size, n / bytes_per_step)
    }

    :offset => @set(x, :pointer(@pointer(y).offset_by(n)))
    :narrow => @set(x, :pointer(@pointer(y).narrowed(n)))
    :narrow_exact => @set(x, :pointer(@pointer(y).narrowed_exactly(n)))
    :restrict => @set(x, :pointer(@pointer(y).restricted(u8(n & all_permissions))))
    :seal => @set(x, :pointer(@pointer(y).sealed_with(@pointer(z))))
    :revoke => {
      @revoke(edit memory, @pointer(y).range_to_revoke(n))
      return :costly(@pc + instruction_size, memory.bytes.size / bytes_per_step)
    }

    :get_tag => @set(x, :number(Int(@registers.get(y) is :pointer(_))))
    :get_base => @set(x, :number(@pointer(y).bounds.base))
    :get_length => @set(x, :number(@pointer(y).bounds.length()))
    :get_permissions => @set(x, :number(@pointer(y).permissions))
    :get_seal => @set(x, :number(@pointer(y).seal))
    :padded_length => @set(x, :number(bounds.padded_length(checked_length(n))))
    :alignment_for => @set(x, :number(bounds.alignment_for(checked_length(n))))
  }

  :go_to(@pc + instruction_size)
}

// Runs the instruction at `pc`, and leaves it to the caller to move on.
inline fn Processor.step(edit self, edit memory: Memory) -> Next fails Cause {
  spec was = old self
  spec current = was.current(old memory)

  // 1. What holds of any step. None creates a right, and only `invoke` frees one from under a seal.
  claim if fails { identical(self, old self) and identical(memory, old memory) }
  claim @steps_owed == old @steps_owed and memory.bytes.size == old memory.bytes.size
  claim every right: Right {
    if was.lacks(old memory, right) and (right.counts_sealed or current?.opcode != :invoke) {
      @lacks(memory, right)
    }
  }

  // 2. When it succeeds. Nothing runs without the right to, and an instruction that reaches memory
  // succeeds just when the pointers that it names allow it.
  claim if succeeds { current is not none }
  claim if was.is_code_revoked { fails Cause.not_a_pointer }
  claim if current is some(instruction) and was.verdict_on(instruction, old memory) is some(may) {
    succeeds == may
  }

  // 3. What it changes. A `revoke` has its own rule, since it alone takes pointers from registers,
  // slots and running code that it doesn't name.
  claim if succeeds and current is some(instruction) {
    if instruction.opcode == :revoke {
      was.explains_revoke(instruction, old memory, self, memory)
    } else {
      was.explains_memory(instruction, old memory, memory)
        and was.explains_registers(instruction, old memory, @registers)
        and was.explains_code(instruction, @code)
    }
  } by {
    // Taking one opcode at a time keeps this search well within its limit.
    cases current?.opcode
  }

  // 4. What comes next. A jump to where there's no right to run faults at the jump, and only a
  // `revoke` or a `copy_block` uses extra steps.
  claim if succeeds and result is :go_to(pc) {
    @code.may(:execute, pc, 8) or (pc == was.pc + 8 and @code == was.code)
  }

  claim if succeeds and current is some(instruction) {
    match instruction.opcode {
      :revoke => result == :costly(was.pc + 8, memory.bytes.size / 64)
      :copy_block => result == :costly(was.pc + 8, was.operand(instruction) / 64)
      else => result is not :costly(_, _)
    }
  }

  // 5. The instructions that open or derive a pointer. `invoke` needs a matching pair, and the
  // others have just the outcome that src/pointer.stet proves.
  claim if succeeds and current is some(instruction) and instruction.opcode == :invoke {
    was.explains_invoke(instruction, @registers, result)
  }

  claim if current is some(instruction)
      and instruction.opcode is :offset | :narrow | :narrow_exact | :restrict | :seal {
    if was.derived_by(instruction) returns child {
      succeeds and (instruction.x == 0 or @registers.get(instruction.x) == :pointer(child))
    } else {
      fails
    }
  }

  @execute(edit memory, @fetch(memory))
}

// Takes back the pointers to bytes in the range, from every place that can hold one.
internal fn Processor.revoke(edit self, edit memory: Memory, range: Bounds) {
  claim @only_revoked(memory, old self, old memory, range.base, range.top)
  claim not @holds_any_in(memory, range.base, range.top)
  claim every right: Right {
    if (old self).lacks(old memory, right) { @lacks(memory, right) }
  }

  @registers.revoke(range)
  memory.revoke(range)
  if @code.is_revoked_by(range) {
    @code = no_code()
    @is_code_revoked = true
  }
}

inline fn Processor.fetch(self, memory: Memory) -> Instruction fails Cause {
  at = @in_code(@pc) catch cause {
    fail if @is_code_revoked { Cause.not_a_pointer } else { cause }
  }

  word = memory.bytes.le64(at) else fail :no_such_memory(@pc)
  Instruction.decode(word) else fail :illegal_instruction(word)
}

// The target is checked here as well as at its fetch, so that the fault names the branch.
inline fn Processor.branch(self, distance: Int) -> Next fails Cause {
  target = @in_code(distance +% @pc)
  if target % instruction_size != 0 { fail :misaligned(target) }
  :go_to(target)
}

// Continues at a pointer, whose bounds then limit the running code. `link` gets the way back.
inline fn Processor.enter(edit self, memory: Memory, target: Pointer, link: Register) -> Next
    fails Cause {
  proved require not @is_code_revoked

  pc = memory.locate_slot(target, :execute, 0)
  @set(link, @code_at(instruction_size))
  @code = target
  :go_to(pc)
}

// A pointer into the running code, at a distance from this instruction.
inline fn Processor.code_at(self, distance: Int) -> Value fails Cause {
  :pointer(@code.offset_by(distance +% (@pc - @code.address)))
}

inline fn Processor.in_code(self, address: Int) -> Address fails Cause {
  if not @code.bounds.covers(address, instruction_size) {
    fail :out_of_bounds(Overreach { address, size: instruction_size, bounds: @code.bounds })
  }

  address
}

inline fn Processor.load(
  self,
  memory: Memory,
  through: Register,
  offset: Int,
  width: Width,
) -> Value fails Cause {
  :number(memory.load_number(memory.locate(@pointer(through), :load, offset, width), width))
}

inline fn Processor.store(
  self,
  edit memory: Memory,
  through: Register,
  offset: Int,
  width: Width,
  number: Int,
) fails Cause {
  memory.store_number(memory.locate(@pointer(through), :store, offset, width), width, number)
}

fn Processor.copy_block(self, edit memory: Memory, to: Register, from: Register, size: Int)
    fails Cause {
  // If both are at fault, the cause is the source's.
  source = memory.locate(@pointer(from), :load, 0, size)
  destination = memory.locate(@pointer(to), :store, 0, size)
  memory.copy_block(source, destination, size)
}

inline fn Processor.pointer(self, register: Register) -> Pointer fails Cause {
  @registers.pointer(register)
}

inline fn Processor.number(self, register: Register) -> Int { @registers.number(register) }

inline fn Processor.unsigned(self, register: Register) -> u64 { u64.wrap(@number(register)) }

inline fn Processor.set(edit self, register: Register, content: Value) {
  @registers.set(register, content)
}

// No object can be longer than the address space.
fn checked_length(size: Int) -> Length fails Cause {
  address_space = Bounds { base: 0, top: bounds.max_address }
  Length.of(size) else fail :out_of_bounds(Overreach { address: 0, size, bounds: address_space })
}

fn quotient(dividend: Int, divisor: Int) -> Int fails Cause {
  if divisor == 0 { fail :division_by_zero }

  // The lowest number over -1 wraps, like any other result that's too large.
  if divisor == -1 { 0 -% dividend } else { dividend / divisor }
}

fn unsigned_quotient(dividend: Int, divisor: Int) -> Int fails Cause {
  if divisor == 0 { fail :division_by_zero }
  Int.wrap(u64.wrap(dividend) / u64.wrap(divisor))
}
