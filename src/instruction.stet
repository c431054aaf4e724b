// The instruction set and its encoding. README.md says what each instruction does.

pub const instruction_size = 8
pub const register_count = 32

pub type Register = u8 where it < register_count

// x, y and z are registers. n is the number in register z plus the immediate, so one opcode serves
// for a register, a constant, or an index with a displacement.
pub type Operand = x | y | z | n

// No opcode is 0, so running into zeroed memory traps.
pub table Opcode  | code: u8 | operands: [Operand] {
  halt            | 0x01     | [:x]
  move            | 0x02     | [:x, :y]
  set             | 0x03     | [:x, :n]

  add             | 0x10     | [:x, :y, :n]
  sub             | 0x11     | [:x, :y, :n]
  mul             | 0x12     | [:x, :y, :n]
  div             | 0x13     | [:x, :y, :n]
  divu            | 0x14     | [:x, :y, :n]
  rem             | 0x15     | [:x, :y, :n]
  remu            | 0x16     | [:x, :y, :n]
  bit_and         | 0x17     | [:x, :y, :n]
  bit_or          | 0x18     | [:x, :y, :n]
  bit_xor         | 0x19     | [:x, :y, :n]
  shl             | 0x1a     | [:x, :y, :n]
  shr             | 0x1b     | [:x, :y, :n]
  sar             | 0x1c     | [:x, :y, :n]

  beq             | 0x20     | [:x, :y, :n]
  bne             | 0x21     | [:x, :y, :n]
  blt             | 0x22     | [:x, :y, :n]
  bge             | 0x23     | [:x, :y, :n]
  bltu            | 0x24     | [:x, :y, :n]
  bgeu            | 0x25     | [:x, :y, :n]
  jump            | 0x26     | [:n]
  jump_to         | 0x27     | [:y]
  call            | 0x28     | [:x, :n]
  call_to         | 0x29     | [:x, :y]
  point_to        | 0x2a     | [:x, :n]
  invoke          | 0x2b     | [:x, :y, :z]

  load8           | 0x30     | [:x, :y, :n]
  load16          | 0x31     | [:x, :y, :n]
  load32          | 0x32     | [:x, :y, :n]
  load64          | 0x33     | [:x, :y, :n]
  load_slot       | 0x34     | [:x, :y, :n]
  store8          | 0x38     | [:x, :y, :n]
  store16         | 0x39     | [:x, :y, :n]
  store32         | 0x3a     | [:x, :y, :n]
  store64         | 0x3b     | [:x, :y, :n]
  store_slot      | 0x3c     | [:x, :y, :n]
  copy_block      | 0x3d     | [:x, :y, :n]

  offset          | 0x40     | [:x, :y, :n]
  narrow          | 0x41     | [:x, :y, :n]
  narrow_exact    | 0x42     | [:x, :y, :n]
  restrict        | 0x43     | [:x, :y, :n]
  seal            | 0x44     | [:x, :y, :z]
  revoke          | 0x45     | [:y, :n]

  get_tag         | 0x50     | [:x, :y]
  get_base        | 0x51     | [:x, :y]
  get_length      | 0x52     | [:x, :y]
  get_permissions | 0x53     | [:x, :y]
  get_seal        | 0x54     | [:x, :y]
  padded_length   | 0x58     | [:x, :n]
  alignment_for   | 0x59     | [:x, :n]
}

const opcode_by_code: [Opcode?; 256] = index_opcodes()

fn index_opcodes() -> [Opcode?; 256] {
  var opcodes: [Opcode?; 256] = [none; 256]
  for opcode in Opcode.all { opcodes[opcode.code] = opcode }
  opcodes
}

// Its bytes are the opcode, x, y and z, and then the immediate in little-endian order.
pub data Instruction {
  opcode: Opcode,
  x: Register = 0,
  y: Register = 0,
  z: Register = 0,
  immediate: i32 = 0,
}

pub fn Instruction.encode(self) -> u64 {
  u64(@opcode.code)
    | (u64(@x) << 8)
    | (u64(@y) << 16)
    | (u64(@z) << 24)
    | (u64(u32.wrap(@immediate)) << 32)
}

// Returns none for an opcode or a register that doesn't exist.
pub fn Instruction.decode(word: u64) -> Instruction? {
  // The processor's claims rely on this to say which registers an instruction names.
  claim if result is some(decoded) { decoded.encode() == word }

  if (word & 0xe0e0_e000) != 0 { return none }  // This tests all three registers at once.

  Instruction {
    opcode: try opcode_by_code[u8.wrap(word)],
    x: u8((word >> 8) & 31),
    y: u8((word >> 16) & 31),
    z: u8((word >> 24) & 31),
    immediate: i32.wrap(word >> 32),
  }
}

// An instruction is shown as the assembler would read it.
pub Instruction is Shown {
  fn text(self) -> Text {
    "{@opcode.name} {@opcode.operands.map(operand => @operand_text(operand)).join(", ")}"
  }
}

fn Instruction.operand_text(self, operand: Operand) -> Text {
  match operand {
    :x => "r{@x}"
    :y => "r{@y}"
    :z => "r{@z}"
    :n if @z == 0 => "{@immediate}"
    :n if @immediate == 0 => "r{@z}"
    :n => "r{@z} {if @immediate < 0 { "-" } else { "+" }} {Int(@immediate).abs()}"
  }
}
