import system { FakeLog, FakeStdout }

test "the honest client gets its answer, and each of the others is stopped" {
  var stdout = FakeStdout.new()
  exit_code = with Console = edit stdout, Log = FakeLog.new() { main() }
  printed = stdout.out.utf8_lossy()
  expect exit_code == 0
  expect printed.lines().filter_map(line => line.strip_prefix("  ")) == [
    "halted with 42",
    "`store8 r0, r3, 16` trapped: out of bounds: 1 byte at 0x60, outside 0x50..0x60",
    "`narrow r3, r3, 4096` trapped: out of bounds: 4,096 bytes at 0x60, outside 0x60..0x70",
    "`load8 r5, r4, 0` trapped: not a genuine pointer",
    "`load8 r5, r4, 0` trapped: not a genuine pointer",
    "`load_slot r4, r2, 0` trapped: the pointer is sealed",
    "`narrow_exact r3, r3, 1001` trapped: the bounds 0xb0..0x499 can't be represented exactly",
    "stopped after 1000 steps",
    "`load64 r6, r5, 0` trapped: not a genuine pointer",
    "code outside the client trapped: not a genuine pointer",
  ]
}

test "a fault in the allocator is reported too" {
  var stdout = FakeStdout.new(), runtime = Runtime.new()
  with Console = edit stdout {
    try_client(edit runtime, "Too much", ["set r3, 5000", "invoke r30, r1, r2"])
  }

  // The request is padded to 79 granules of 64 bytes.
  expect stdout.out.contains("code outside the client trapped: out of bounds: 5,056 bytes")
}
