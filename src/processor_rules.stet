// The terms that the processor's claims are stated in. They follow README.md and not the code, so
// that a slip in one doesn't change the other.
part of processor

// The instruction at `pc`, if the running code may run it and the bytes there are one.
spec fn Processor.current(self, memory: Memory) -> Instruction? {
  if not memory.permits(@code, :execute, @pc, 8) { return none }
  Instruction.decode(memory.bytes.load_le64(@pc))
}

// The operand n.
spec fn Processor.operand(self, instruction: Instruction) -> Int {
  @registers.get(instruction.z).as_number() +% Int(instruction.immediate)
}

// The bytes in start..end, which a load or a store asks for.
spec data Access { permission: Permission, start: Int, end: Int, is_slot: Bool }

spec fn Processor.access_by(self, instruction: Instruction) -> Access? {
  (permission, size) = match instruction.opcode {
    :load8 => (Permission.load, 1)
    :load16 => (Permission.load, 2)
    :load32 => (Permission.load, 4)
    :load64 | :load_slot => (Permission.load, 8)
    :store8 => (Permission.store, 1)
    :store16 => (Permission.store, 2)
    :store32 => (Permission.store, 4)
    :store64 | :store_slot => (Permission.store, 8)
    else => return none
  }

  start = @registers.get(instruction.y).as_number() + @operand(instruction)
  Access {
    permission,
    start,
    end: start + size,
    is_slot: instruction.opcode is :load_slot | :store_slot,
  }
}

// Whether this one register holds a pointer that allows the access.
spec fn Processor.may_access(self, memory: Memory, through: Register, access: Access) -> Bool {
  @registers.get(through) is :pointer(named)
    and memory.permits(named, access.permission, access.start, access.end - access.start)
    and (not access.is_slot or access.start % 8 == 0)
}

// Only a store changes memory, and only where it asked to. Ordinary data leaves no tag there.
spec fn Processor.explains_memory(
  self,
  instruction: Instruction,
  before: Memory,
  after: Memory,
) -> Bool {
  if @access_by(instruction) is some(access) and access.permission == :store {
    after.only_changed_in(before, access.start, access.end)
      and if access.is_slot {
        @may_access(after, instruction.y, access)
          and after.load_slot(access.start) == @registers.get(instruction.x)
      } else {
        after.only_lost_tags_in(before, access.start, access.end)
      }
  } else {
    identical(after, before)
  }
}

// Whether the instruction may put this pointer in this register.
spec fn Processor.explains_pointer(
  self,
  instruction: Instruction,
  memory: Memory,
  register: Register,
  held: Pointer,
) -> Bool {
  Instruction { opcode, x, y, z, .. } = instruction
  if opcode == :invoke and register == 31 { return @is_opened(z, held) }
  register == x and match opcode {
    :move => @registers.get(y) == :pointer(held)
    :load_slot => @access_by(instruction) is some(access)
      and @may_access(memory, y, access)
      and memory.load_slot(access.start) == :pointer(held)
    :offset | :narrow | :narrow_exact | :restrict | :seal =>
      @registers.get(y) is :pointer(parent) and parent.seal == 0 and held.is_within(parent)
    :call | :call_to | :point_to | :invoke => held.is_within(@code) and held.seal == 0
    else => false
  }
}

// Whether the instruction may leave the processor running in this code.
spec fn Processor.explains_code(self, instruction: Instruction, code: Pointer) -> Bool {
  match instruction.opcode {
    :jump_to | :call_to => @registers.get(instruction.y) == :pointer(code)
    :invoke => @is_opened(instruction.y, code)
    else => code == @code
  }
}

// Whether `opened` is this register's pointer, with no seal.
spec fn Processor.is_opened(self, register: Register, opened: Pointer) -> Bool {
  @registers.get(register) is :pointer(held)
    and opened.is_same_under_seal(held)
    and opened.seal == 0
}

spec fn Processor.derived_by(self, instruction: Instruction) -> Pointer fails Cause {
  parent = @registers.pointer(instruction.y)
  n = @operand(instruction)
  match instruction.opcode {
    :offset => parent.offset_by(n)
    :narrow => parent.narrowed(n)
    :narrow_exact => parent.narrowed_exactly(n)
    :restrict => parent.restricted(u8(n & 15))
    :seal => parent.sealed_with(@registers.pointer(instruction.z))
    else => parent
  }
}

// No pointer anywhere in the processor or its memory grants the right.
internal spec fn Processor.lacks(self, memory: Memory, right: Right) -> Bool {
  @registers.lack(right) and not @code.grants(right) and memory.lacks(right)
}

// No right has appeared since the earlier state, and no byte has changed without one.
internal spec fn Processor.stayed_confined(
  self,
  memory: Memory,
  earlier: Processor,
  earlier_memory: Memory,
) -> Bool {
  memory.bytes.size == earlier_memory.bytes.size
    and (every right: Right {
      if right.counts_sealed and earlier.lacks(earlier_memory, right) { @lacks(memory, right) }
    })
    and every address in 0..memory.bytes.size {
      if earlier.lacks(earlier_memory, Right { permission: :store, address, counts_sealed: true }) {
        memory.bytes[address] == earlier_memory.bytes[address]
      }
    }
}
