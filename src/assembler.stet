// Turns assembly text into program bytes. A line may have a label, an instruction and a comment:
//
//     again: sub r1, r1, r2 + 1  ; a comment
import ./instruction { Instruction, Opcode, Register, instruction_size }

pub data AssemblyError { line_number: Int, mistake: Mistake }

pub type Mistake =
  | unknown_opcode(Text)
  | wrong_operand_count(Opcode)
  | bad_register(Text)
  | bad_number(Text)
  | bad_label(Text)
  | duplicate_label(Text)
  | unknown_label(Text)

pub AssemblyError is Shown {
  fn text(self) -> Text { "line {@line_number}: {describe(@mistake)}" }
}

fn describe(mistake: Mistake) -> Text {
  match mistake {
    :unknown_opcode(word) => "`{word}` isn't an instruction"
    :wrong_operand_count(opcode) =>
      "{opcode.name} takes {opcode.operands.size.with_noun("operand", "operands")}"
    :bad_register(word) => "`{word}` isn't one of the registers r0 to r31"
    :bad_number(word) => "`{word}` isn't a signed 32-bit number"
    :bad_label(word) => "`{word}` can't be a label"
    :duplicate_label(word) => "the label `{word}` is already defined"
    :unknown_label(word) => "there's no label `{word}`"
  }
}

type Statement { line_number: Int, text: Str }

// Each label's position, in bytes from the start of the program.
type Labels = Map<Text, Size>

pub fn assemble(source: Str) -> List<u8> fails AssemblyError {
  // A line ends at LF, CR or CR LF, but `lines` doesn't split at a lone CR.
  with_line_feeds = source.replace("\r\n", "\n").replace("\r", "\n")

  var statements = List<Statement>(), labels: Labels = Map()
  for index, line in with_line_feeds.lines() {
    line_number = index + 1
    (label, text) = split_line(line)
    if label is some(name) {
      define_label(edit labels, name, statements.size * instruction_size) catch mistake {
        fail AssemblyError { line_number, mistake }
      }
    }

    if not text.is_empty() { statements.push(Statement { line_number, text }) }
  }

  var program = List<u8>()
  for statement in statements {
    parsed = parse_instruction(statement.text, labels, program.size) catch mistake {
      fail AssemblyError { line_number: statement.line_number, mistake }
    }

    program.put_le64(parsed.encode())
  }

  program
}

// Returns a line's label, if it has one, and its instruction, which may be empty.
fn split_line(line: Str) -> (Str?, Str) {
  (before, after) = line.cut(';').0.cut(':')
  if after is some(text) { (before.trim(), text.trim()) } else { (none, before.trim()) }
}

fn define_label(edit labels: Labels, name: Str, position: Size) fails Mistake {
  if not is_label(name) { fail :bad_label(name) }
  if labels.has(name) { fail :duplicate_label(name) }
  labels[name] = position
}

fn is_label(word: Str) -> Bool {
  word.get(0) is some(first)
    and not first.is_digit()
    and not starts_with_register(word)
    and word.bytes.all(byte => byte.is_letter() or byte.is_digit() or byte == '_')
}

fn starts_with_register(text: Str) -> Bool { text.bytes is ['r', '0'..='9', ..] }

fn parse_instruction(text: Str, labels: Labels, position: Size) -> Instruction fails Mistake {
  name = text.words().first() else text
  opcode = Opcode.from_name(name) else fail :unknown_opcode(name)
  rest = text.trim_prefix(name)
  words = rest.split(',').list()
  if rest.is_empty() or words.size != opcode.operands.size { fail :wrong_operand_count(opcode) }

  var parsed = Instruction { opcode }
  for index, operand in opcode.operands {
    word = words[index].trim()
    match operand {
      :x => parsed.x = parse_register(word)
      :y => parsed.y = parse_register(word)
      :z => parsed.z = parse_register(word)
      :n if is_label(word) => parsed.immediate = distance_to(word, labels, position)
      :n => (parsed.z, parsed.immediate) = parse_sum(word)
    }
  }

  parsed
}

fn distance_to(label: Str, labels: Labels, position: Size) -> i32 fails Mistake {
  target = labels.get(label) else fail :unknown_label(label)
  i32.of(target - position) else fail :bad_number(label)
}

// Reads `5`, `r2`, `r2 + 5` or `r2 - 5`.
fn parse_sum(text: Str) -> (Register, i32) fails Mistake {
  if not starts_with_register(text) { return (0, parse_number(text)) }

  register = text.cut('+').0.cut('-').0
  rest = text.trim_prefix(register)
  (parse_register(register.trim()), if rest.is_empty() { 0 } else { parse_number(rest) })
}

fn parse_register(word: Str) -> Register fails Mistake {
  number = word.strip_prefix("r")?.parse_digits(10) else fail :bad_register(word)
  Register.of(number) else fail :bad_register(word)
}

fn parse_number(word: Str) -> i32 fails Mistake {
  is_negative = word.starts_with("-")
  digits = word.trim_prefix(if is_negative { "-" } else { "+" }).trim_start()
  radix = if digits.starts_with("0x") { 16 } else { 10 }
  magnitude = i128(digits.trim_prefix("0x").parse_digits(radix) else fail :bad_number(word))
  i32.of(if is_negative { -magnitude } else { magnitude }) else fail :bad_number(word)
}
