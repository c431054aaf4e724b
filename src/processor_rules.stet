// The terms that the claims about a step and a run are stated in, and last the proof that a read
// needs a right. They repeat parts of the code on purpose, so that a slip there doesn't change the
// claims too.
part of processor

// The instruction at `pc`, if the running code may run it and the bytes there are one.
spec fn Processor.current(self, memory: Memory) -> Instruction? {
  if not memory.permits(@code, :execute, @pc, 8) { return none }
  Instruction.decode(memory.bytes.load_le64(@pc))
}

// The operand n.
spec fn Processor.operand(self, instruction: Instruction) -> Int {
  @registers.get(instruction.z).as_number() +% Int(instruction.immediate)
}

// The bytes in start..end, which a load or a store asks for.
spec data Access { permission: Permission, start: Int, end: Int, is_slot: Bool }

spec fn Processor.access_by(self, instruction: Instruction) -> Access? {
  (permission, size) = match instruction.opcode {
    :load8 => (Permission.load, 1)
    :load16 => (Permission.load, 2)
    :load32 => (Permission.load, 4)
    :load64 | :load_slot => (Permission.load, 8)
    :store8 => (Permission.store, 1)
    :store16 => (Permission.store, 2)
    :store32 => (Permission.store, 4)
    :store64 | :store_slot => (Permission.store, 8)
    else => return none
  }

  start = @registers.get(instruction.y).as_number() + @operand(instruction)
  Access {
    permission,
    start,
    end: start + size,
    is_slot: instruction.opcode is :load_slot | :store_slot,
  }
}

// Whether this one register holds a pointer that allows the access.
spec fn Processor.may_access(self, memory: Memory, through: Register, access: Access) -> Bool {
  @registers.get(through) is :pointer(named)
    and memory.permits(named, access.permission, access.start, access.end - access.start)
    and (not access.is_slot or access.start % 8 == 0)
}

spec fn Processor.may_copy(self, memory: Memory, to: Register, from: Register, size: Int) -> Bool {
  size >= 0
    and @registers.get(from) is :pointer(source)
    and @registers.get(to) is :pointer(destination)
    and memory.permits(source, :load, source.address, size)
    and memory.permits(destination, :store, destination.address, size)
}

// Whether the pointers that it names allow a load, a store, a copy or a revoke. It's none for any
// other instruction.
spec fn Processor.verdict_on(self, instruction: Instruction, memory: Memory) -> Bool? {
  Instruction { opcode, x, y, .. } = instruction
  match opcode {
    :revoke =>
      @registers.get(y) is :pointer(authority) and authority.may_revoke(@operand(instruction))
    :copy_block => @may_copy(memory, x, y, @operand(instruction))
    else => @may_access(memory, y, try @access_by(instruction))
  }
}

// A `revoke` takes back just the pointers in its range, and the one that it names survives.
spec fn Processor.explains_revoke(
  self,
  instruction: Instruction,
  memory: Memory,
  later: Processor,
  later_memory: Memory,
) -> Bool {
  named = @registers.get(instruction.y)
  (start, end) = (named.as_number(), named.as_number() + @operand(instruction))
  later.only_revoked(later_memory, self, memory, start, end)
    and not later.holds_any_in(later_memory, start, end)
    and later.registers.get(instruction.y) == named
}

// Only a store or a copy changes memory, and just where it asked to. A store writes x, and a number
// leaves no tag.
spec fn Processor.explains_memory(
  self,
  instruction: Instruction,
  before: Memory,
  after: Memory,
) -> Bool {
  if @access_by(instruction) is some(access) and access.permission == :store {
    after.only_changed_in(before, access.start, access.end)
      and if access.is_slot {
        @may_access(after, instruction.y, access)
          and after.load_slot(access.start) == @registers.get(instruction.x)
      } else {
        after.only_lost_tags_in(before, access.start, access.end)
          and after.holds_number(
            access.start,
            access.end - access.start,
            @registers.get(instruction.x).as_number(),
          )
      }
  } else if instruction.opcode == :copy_block {
    from = @registers.get(instruction.y).as_number()
    to = @registers.get(instruction.x).as_number()
    size = @operand(instruction)
    after.only_changed_in(before, to, to + size) and after.holds_copy(before, from, to, size)
  } else {
    identical(after, before)
  }
}

// A register that's written keeps no pointer from before: any that it holds comes from the one that
// the instruction names, and a copy is exact, tag and all. The other registers stay as they were.
spec fn Processor.explains_registers(
  self,
  instruction: Instruction,
  memory: Memory,
  after: Registers,
) -> Bool {
  (every register in 0..register_count {
    if not writes_to(instruction, u8(register)) {
      after.get(u8(register)) == @registers.get(u8(register))
    } else if after.get(u8(register)) is :pointer(held) {
      @explains_pointer(instruction, memory, u8(register), held)
    }
  })
    and if instruction.x != 0 and @copied_by(instruction, memory) is some(original) {
      after.get(instruction.x) == original
    }
}

// Whether the instruction puts a result in this register.
spec fn writes_to(instruction: Instruction, register: Register) -> Bool {
  register != 0 and match instruction.opcode {
    :halt | :jump | :jump_to | :beq | :bne | :blt | :bge | :bltu | :bgeu => false
    :store8 | :store16 | :store32 | :store64 | :store_slot | :copy_block | :revoke => false
    :invoke => register == instruction.x or register == 31
    else => register == instruction.x
  }
}

// What one of these instructions copies to x.
spec fn Processor.copied_by(self, instruction: Instruction, memory: Memory) -> Value? {
  match instruction.opcode {
    :set => Value.number(@operand(instruction))
    :move => @registers.get(instruction.y)
    :load_slot => memory.load_slot((try @permitted_load(memory)).start)
    else => none
  }
}

// Whether the instruction may put this pointer in this register.
spec fn Processor.explains_pointer(
  self,
  instruction: Instruction,
  memory: Memory,
  register: Register,
  held: Pointer,
) -> Bool {
  Instruction { opcode, x, y, z, .. } = instruction
  if opcode == :invoke and register == 31 { return @is_opened(z, held) }
  register == x and match opcode {
    :move => @registers.get(y) == :pointer(held)
    :load_slot => @access_by(instruction) is some(access)
      and @may_access(memory, y, access)
      and memory.load_slot(access.start) == :pointer(held)
    :offset | :narrow | :narrow_exact | :restrict | :seal =>
      @registers.get(y) is :pointer(parent) and parent.seal == 0 and held.is_within(parent)
    :call | :call_to | :point_to | :invoke => held.is_within(@code) and held.seal == 0
    else => false
  }
}

// Whether the instruction may leave the processor running in this code.
spec fn Processor.explains_code(self, instruction: Instruction, code: Pointer) -> Bool {
  match instruction.opcode {
    :jump_to | :call_to => @registers.get(instruction.y) == :pointer(code)
    :invoke => @is_opened(instruction.y, code)
    else => code == @code
  }
}

// `invoke` opens a pair that has the same seal and no executable object, and goes to its entry.
spec fn Processor.explains_invoke(
  self,
  instruction: Instruction,
  after: Registers,
  next: Next,
) -> Bool {
  @registers.get(instruction.y) is :pointer(entry)
    and @registers.get(instruction.z) is :pointer(object)
    and entry.seal != 0
    and entry.seal == object.seal
    and not object.allows(:execute)
    and next == :go_to(entry.address)
    and after.get(31) is :pointer(opened)
    and @is_opened(instruction.z, opened)
}

// Whether `opened` is this register's pointer, with no seal.
spec fn Processor.is_opened(self, register: Register, opened: Pointer) -> Bool {
  @registers.get(register) is :pointer(held)
    and opened.is_same_under_seal(held)
    and opened.seal == 0
}

// The pointer that one of these instructions asks for.
spec fn Processor.derived_by(self, instruction: Instruction) -> Pointer fails Cause {
  parent = @registers.pointer(instruction.y)
  n = @operand(instruction)
  match instruction.opcode {
    :offset => parent.offset_by(n)
    :narrow => parent.narrowed(n)
    :narrow_exact => parent.narrowed_exactly(n)
    :restrict => parent.restricted(u8(n & 15))
    :seal => parent.sealed_with(@registers.pointer(instruction.z))
    else => parent
  }
}

// No pointer anywhere in the processor or its memory grants the right.
internal spec fn Processor.lacks(self, memory: Memory, right: Right) -> Bool {
  @registers.lack(right) and not @code.grants(right) and memory.lacks(right)
}

// No right has appeared since the earlier state, and no byte has changed without one.
internal spec fn Processor.stayed_confined(
  self,
  memory: Memory,
  earlier: Processor,
  earlier_memory: Memory,
) -> Bool {
  memory.bytes.size == earlier_memory.bytes.size
    and (every right: Right {
      if right.counts_sealed and earlier.lacks(earlier_memory, right) { @lacks(memory, right) }
    })
    and every address in 0..memory.bytes.size {
      if earlier.lacks(earlier_memory, Right { permission: :store, address, counts_sealed: true }) {
        memory.bytes[address] == earlier_memory.bytes[address]
      }
    }
}

// Just the pointers that lay in start..end have been revoked since the earlier state.
internal spec fn Processor.only_revoked(
  self,
  memory: Memory,
  earlier: Processor,
  earlier_memory: Memory,
  start: Int,
  end: Int,
) -> Bool {
  @registers.only_revoked(earlier.registers, start, end)
    and memory.only_revoked(earlier_memory, start, end)
    and @pc == earlier.pc
    and @steps_owed == earlier.steps_owed
    and if earlier.code.lies_in(start, end) {
      @is_code_revoked
    } else {
      @code == earlier.code and @is_code_revoked == earlier.is_code_revoked
    }
}

// Whether a register, a slot or the running code has a pointer that lies in start..end.
internal spec fn Processor.holds_any_in(self, memory: Memory, start: Int, end: Int) -> Bool {
  @code.lies_in(start, end)
    or (any register in 0..register_count { @registers.get(u8(register)).lies_in(start, end) })
    or any slot in 0..memory.bytes.size / 8 { memory.load_slot(8 * slot).lies_in(start, end) }
}

// It's about to run `entry`, owes no steps, and holds the arguments and nothing else.
internal spec fn Processor.starts_with(self, entry: Pointer, arguments: [Value]) -> Bool {
  @code == entry
    and @pc == entry.address
    and @steps_owed == 0
    and every register in 0..register_count {
      @registers.get(u8(register)) == (arguments.get(register - 1) else :number(0))
    }
}

// How one instruction ended, and the state that it left.
type Stepped { ending: Ending, cpu: Processor, memory: Memory }
type Ending = finished(Next) | faulted(Cause)

// This is only for claims, which can't call a function that edits its arguments.
fn Processor.stepped(self, memory: Memory) -> Stepped {
  var cpu = copy self, ram = copy memory
  next = cpu.step(edit ram) catch cause {
    return Stepped { ending: :faulted(cause), cpu, memory: ram }
  }

  Stepped { ending: :finished(next), cpu, memory: ram }
}

// A run's state, and how many steps it has left.
internal spec data Progress { cpu: Processor, memory: Memory, steps_left: Int }

// Where a run's next move leads. It pays what's owed before anything else, and otherwise runs one
// instruction. There's no move if no steps are left, or the instruction halts or faults.
internal spec fn Processor.next_move(self, memory: Memory, left: Int) -> Progress? {
  if left <= 0 { return none }
  if @steps_owed > 0 {
    paid = min(@steps_owed, left)
    cpu = Processor { ..self, steps_owed: @steps_owed - paid }
    return Progress { cpu, memory, steps_left: left - paid }
  }

  next = @stepped(memory)
  cpu = match next.ending {
    :finished(:go_to(pc)) => Processor { ..next.cpu, pc }
    :finished(:costly(pc, extra_steps)) => Processor { ..next.cpu, pc, steps_owed: extra_steps }
    else => return none
  }

  Progress { cpu, memory: next.memory, steps_left: left - 1 }
}

// Where a run with this many steps left stops, which is when it has no next move.
internal spec fn Processor.after(self, memory: Memory, left: Int) -> Progress {
  decreases left

  if @next_move(memory, left) is some(moved) {
    moved.cpu.after(moved.memory, moved.steps_left)
  } else {
    Progress { cpu: self, memory, steps_left: max(left, 0) }
  }
}

// This is just the state that a run of `max_steps` leads to from the earlier one, and it used
// `steps`. If the outcome is a halt or a fault, the instruction at `pc` is the one that gives it.
internal spec fn Processor.ended_run(
  self,
  memory: Memory,
  earlier: Processor,
  earlier_memory: Memory,
  max_steps: Int,
  outcome: Outcome,
  steps: Int,
) -> Bool {
  passed = if outcome is :halted(_) { steps - 1 } else { steps }
  here = Progress { cpu: self, memory, steps_left: max_steps - passed }
  passed >= 0
    and identical(earlier.after(earlier_memory, max_steps), here)
    and (passed == max_steps) == (outcome == :out_of_steps)
    and match outcome {
      :halted(answer) => @current(memory) is some(instruction)
        and instruction.opcode == :halt
        and answer == @registers.get(instruction.x)
      :faulted(fault) => fault.pc == @pc and @stepped(memory).ending == :faulted(fault.cause)
      :out_of_steps => true
    }
}

// The bytes that the current instruction loads, if the pointer that it names allows that.
spec fn Processor.permitted_load(self, memory: Memory) -> Access? {
  instruction = try @current(memory)
  access = try @access_by(instruction)
  if access.permission == :load and @may_access(memory, instruction.y, access) {
    access
  } else {
    none
  }
}

// An instruction reads only itself, if it may be run, and the bytes that it may load. Whatever the
// other bytes and tags are, it ends the same way and leaves the same registers.
pub proof fn reads_only_what_it_may(cpu: Processor, memory: Memory, other: Memory) {
  require memory.bytes.size == other.bytes.size
  require if cpu.code.may(:execute, cpu.pc, 8) { memory.agrees_in(other, cpu.pc, cpu.pc + 8) }
  require if cpu.permitted_load(memory) is some(load) {
    memory.agrees_in(other, load.start, load.end)
  }

  spec here = cpu.stepped(memory)
  spec there = cpu.stepped(other)
  claim here.ending == there.ending and identical(here.cpu, there.cpu)

  if memory.permits(cpu.code, :execute, cpu.pc, 8) {
    prove memory.bytes.load_le64(cpu.pc) == other.bytes.load_le64(cpu.pc)
  }

  prove cpu.current(memory) == cpu.current(other)
  if cpu.permitted_load(memory) is some(load) {
    width = load.end - load.start
    prove memory.load_number(load.start, width) == other.load_number(load.start, width)
    prove if load.is_slot { memory.load_slot(load.start) == other.load_slot(load.start) }
  }

  if cpu.current(memory) is some(instruction) {
    // The opcodes are taken a few at a time, to keep each search short.
    kept = here.ending == there.ending and identical(here.cpu, there.cpu)
    match instruction.opcode {
      :load_slot => { prove kept }
      :load8 => { prove kept }
      :load16 => { prove kept }
      :load32 => { prove kept }
      :load64 => { prove kept }
      :invoke => { prove kept }
      :copy_block => { prove kept }
      :revoke => {
        prove here.ending == there.ending
        if here.ending is :finished(_) {
          start = cpu.registers.get(instruction.y).as_number()
          end = start + cpu.operand(instruction)
          registers.revoking_has_one_result(
            cpu.registers, here.cpu.registers, there.cpu.registers, start, end,
          )
          prove here.cpu.code == there.cpu.code
          prove here.cpu.is_code_revoked == there.cpu.is_code_revoked
          prove here.cpu.pc == there.cpu.pc and here.cpu.steps_owed == there.cpu.steps_owed
        }

        prove kept
      }
      :jump_to | :call | :call_to | :point_to => {
        prove kept by { cases instruction.opcode }
      }
      :narrow => { prove kept }
      :offset | :narrow_exact | :restrict | :seal => {
        prove kept by { cases instruction.opcode }
      }
      :store8 | :store16 | :store32 | :store64 | :store_slot => {
        prove kept by { cases instruction.opcode }
      }
      :beq | :bne | :blt | :bge | :bltu | :bgeu | :jump => {
        prove kept by { cases instruction.opcode }
      }
      :div | :divu | :rem | :remu => {
        prove kept by { cases instruction.opcode }
      }
      :padded_length | :alignment_for => {
        prove kept by { cases instruction.opcode }
      }
      else => {
        prove kept by { cases instruction.opcode }
      }
    }
  }
}
