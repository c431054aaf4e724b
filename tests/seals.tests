import tether { Machine, OutOfSeals }
import ./helpers { load, start, summary }

const counter = """
  load64 r9, r31, 0
  add r9, r9, 1
  store64 r9, r31, 0
  set r31, 0
  jump_to r30
  """

// Runs a client at 0x8. It has the counter's sealed code in r1 and its sealed count in r2, and its
// own memory in r3 and key in r4.
fn run_client(lines: [Str]) -> Text {
  var machine = Machine.new(1024)
  client = load(edit machine, lines)
  key = machine.new_key()
  code = load(edit machine, [counter]).sealed_with(key)
  count = machine.allocate(8).sealed_with(key)
  area = machine.allocate(16)
  own_key = machine.new_key()
  start(edit machine, client, [code, count, area, own_key])
  summary(machine.run(100))
}

test "a protected call opens the object for the code that has its seal" {
  expect run_client(["invoke r30, r1, r2", "invoke r30, r1, r2", "halt r9"]) == "2"
}

test "a protected call leaves even the pair's own registers sealed" {
  expect run_client(["invoke r30, r1, r2", each("load8 r5, r2, 0", "jump_to r1")])
    == "fault at 0x10: the pointer is sealed"
}

test "a sealed pointer can be moved and stored, and stays sealed" {
  passed_around = "move r5, r2\nstore_slot r5, r3, 0\nload_slot r6, r3, 0\ninvoke r30, r1, r6"
  expect run_client([passed_around, "get_seal r7, r6", "halt r7"]) == "1"
  expect run_client([passed_around, "load8 r7, r6, 0"]) == "fault at 0x28: the pointer is sealed"
}

test "a sealed pointer can't be used or changed" {
  attempt = each(
    "load64 r5, r2, 0",
    "load_slot r5, r2, 0",
    "store8 r0, r2, 0",
    "store_slot r0, r2, 0",
    "jump_to r1",
    "call_to r30, r1",
    "offset r5, r1, 8",
    "narrow r5, r2, 1",
    "narrow_exact r5, r2, 1",
    "restrict r5, r1, 3",
    "seal r5, r2, r4",
  )
  expect run_client([attempt]) == "fault at 0x8: the pointer is sealed"
}

test "a protected call needs code and an object with the same seal" {
  (preparation, pair, message) = each(
    ("move r6, r5", "r6, r2", "a protected call needs two sealed pointers"),
    ("move r6, r3", "r1, r6", "a protected call needs two sealed pointers"),
    ("seal r6, r5, r4", "r6, r2", "the code and the object have different seals"),
    ("seal r6, r3, r4", "r1, r6", "the code and the object have different seals"),
    ("move r6, r1", "r1, r6", "a protected call's object can't be executable"),
    ("move r6, r2", "r6, r2", "the pointer has no permission to execute"),
  )
  expect run_client(["point_to r5, 0", preparation, "invoke r30, {pair}"])
    == "fault at 0x18: {message}"
}

test "only a key can seal, and only with its own seals" {
  expect run_client(["seal r5, r3, r3"]) == "fault at 0x8: the pointer has no permission to seal"
  expect run_client(["load8 r5, r4, 0"]) == "fault at 0x8: the pointer has no permission to load"
  expect run_client(["seal r4, r4, r4", "seal r5, r3, r4"])
    == "fault at 0x10: the pointer is sealed"
  expect run_client(["offset r4, r4, -1", "seal r5, r3, r4"])
    == "fault at 0x10: out of bounds: 1 byte at 0x1, outside 0x2..0x3"
}

test "a key can't reach the memory at its seals' numbers, and code isn't a key" {
  (attempt, permission) =
    each(("store8 r0, r4, 0", "store"), ("jump_to r4", "execute"), ("seal r6, r3, r5", "seal"))
  expect run_client(["point_to r5, 0", attempt])
    == "fault at 0x10: the pointer has no permission to {permission}"
}

test "erasing the seal's byte in memory leaves no pointer" {
  expect run_client([
    "store_slot r2, r3, 0",
    "store8 r0, r3, 7",
    "load_slot r2, r3, 0",
    "load8 r5, r2, 0",
  ]) == "fault at 0x20: not a genuine pointer"
}

test "linking to the object's register doesn't replace the object" {
  pair = "point_to r5, method\nseal r5, r5, r4\nseal r6, r3, r4"
  expect run_client([pair, "invoke r31, r5, r6", "method: get_length r7, r31", "halt r7"]) == "16"
}

test "there are 255 seals, and each is given out once" {
  var machine = Machine.new(0)
  expect [127, 127, 1].map(count => machine.new_key(count).address) == [1, 128, 255]
  expect machine.new_key() fails OutOfSeals {}
}
