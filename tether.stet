// An invented capability processor. Its pointers carry compressed bounds and a hidden tag, so an
// access that's out of range, or through a forged address, traps at once.
//
// `run` runs one program. Use a Machine to choose what each of several programs can reach, to pause
// and resume them, or to look at the registers and memory.

pub module

must not panic

import ./src/assembler
import ./src/bounds
import ./src/fault
import ./src/instruction
import ./src/machine
import ./src/pointer
import ./src/processor
import ./src/value

pub type Register = instruction.Register

pub type Length = bounds.Length

pub type Address = bounds.Address

pub type Permissions = pointer.Permissions

pub type Machine = machine.Machine
pub type OutOfMemory = machine.OutOfMemory
pub type OutOfSeals = machine.OutOfSeals
pub type SealCount = machine.SealCount
pub type Outcome = processor.Outcome

pub type Value = value.Value
pub type Pointer = pointer.Pointer
pub type Permission = pointer.Permission
pub type Bounds = bounds.Bounds

pub type Fault = fault.Fault
pub type Cause = fault.Cause
pub type Overreach = fault.Overreach

pub type Instruction = instruction.Instruction
pub type Opcode = instruction.Opcode
pub type Operand = instruction.Operand
pub type AssemblyError = assembler.AssemblyError
pub type Mistake = assembler.Mistake

// The most memory that a machine can have: 4,064 MiB.
pub const max_memory_size = bounds.max_address

// Turns assembly text into program bytes.
pub fn assemble(source: Str) -> List<u8> fails AssemblyError { assembler.assemble(source) }

// Runs a program on a new machine. r1 points to `data_size` zeroed bytes, which are padded as
// `Machine.allocate` pads them.
pub fn run(program: [u8], data_size: Size, max_steps: Size) -> Outcome fails OutOfMemory {
  claim never panics
  claim terminates

  // The program gets no more steps than were asked for, and no pointer but the one to its data.
  claim Machine.run.calls.size <= 1
  claim before Machine.run(_, limit) { limit == max_steps }
  claim before Machine.start(_, _, arguments) {
    last Machine.allocate(size: data_size, is_executable: false) returned given
      and arguments == [:pointer(given)]
  }

  var fresh = Machine.with_room_for([program.size, data_size])
  entry = fresh.load_program(program)
  area = fresh.allocate(data_size)

  // An empty program has no first instruction to start at.
  fresh.start(entry, [:pointer(area)]) catch cause {
    return :faulted(Fault { pc: entry.address, cause })
  }

  fresh.run(max_steps)
}
