fn listing(source: Str) -> List<Text> {
  assemble(source).load_le64s(word => "{Instruction.decode(word) else panic("not an instruction")}")
}

test "a label is the distance from the instruction that names it" {
  source = """
    ; a comment: with a colon
    again:
      sub r1, r1, 1
      beq r1, r0, done  ; forward
      jump again
    done: halt r1
    """
  expect listing(source) == ["sub r1, r1, 1", "beq r1, r0, 16", "jump -16", "halt r1"]
}

test "spacing is free, and numbers can be hexadecimal" {
  expect listing("set\tr1,r2+0x10\r\n set r1 , r2-1\nset r1, -0x80000000")
    == ["set r1, r2 + 16", "set r1, r2 - 1", "set r1, -2147483648"]
}

test "an instruction's text assembles to the same instruction" (original: Instruction) {
  expect listing("{original}") == ["{original}"]
}

test "a mistake is reported with its line" {
  (line, message) = each(
    ("fly r1", "`fly` isn't an instruction"),
    ("halt", "halt takes 1 operand"),
    ("add r1, r2", "add takes 3 operands"),
    ("halt r32", "`r32` isn't one of the registers r0 to r31"),
    ("set r1, 0x80000000", "`0x80000000` isn't a signed 32-bit number"),
    ("set r1, r2 + r3", "`+ r3` isn't a signed 32-bit number"),
    ("r1: halt r1", "`r1` can't be a label"),
    ("start:", "the label `start` is already defined"),
    ("jump away", "there's no label `away`"),
  )
  expect assemble("start:\n{line}") fails error and "{error}" == "line 2: {message}"
}

test "any text is assembled or refused" (source: Text) {
  expect (assemble(source) catch _ { return }).size % 8 == 0
}

test "a comment ends with its line, whichever way that ends" {
  ending = each("\n", "\r", "\r\n")
  expect listing("set r1, 2 ; note{ending}set r1, 3{each("\n", "\r", "\r\n")}halt r1")
    == ["set r1, 2", "set r1, 3", "halt r1"]
}

test "a line's number counts each kind of ending once" {
  expect assemble("; title\r\nhalt r0\roops") fails AssemblyError { line_number: 3, .. }
  expect assemble("\n\r\r\n\roops") fails AssemblyError { line_number: 5, .. }
}

table Line  | text: Str {
  blank     | ""
  comment   | "; note"
  plain     | "halt r1"
  commented | "set r1, 2 ; note"
  label     | "again:"
  jump      | "jump again"
  mistake   | "oops"
}

table Ending | text: Str {
  lf         | "\n"
  cr         | "\r"
  cr_lf      | "\r\n"
}

fn report(source: Str) -> Text {
  listing(source).join("\n") catch error { "{error}" }
}

test "a program assembles the same, whichever line endings it has" (lines: [(Line, Ending)]) {
  var mixed = "", plain = ""
  for (line, ending) in lines {
    // A blank line's LF would join the CR before it, so a space keeps them apart.
    if mixed.ends_with("\r") and line == :blank and ending == :lf { mixed.add(" ") }
    mixed.add("{line.text}{ending.text}")
    plain.add("{line.text}\n")
    expect report(mixed) == report(plain)
  }
}
