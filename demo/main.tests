import system { FakeLog, FakeStdout }
import tether { Outcome }

test "the honest client gets its answer, and each of the others is stopped" {
  var stdout = FakeStdout.new()
  exit_code = with Console = edit stdout, Log = FakeLog.new() { main() }
  printed = stdout.out.utf8_lossy()
  expect exit_code == 0
  expect printed.lines().filter_map(line => line.strip_prefix("  ")) == [
    "halted with 42",
    "`store8 r0, r3, 16` trapped: out of bounds: 1 byte at 0x60, outside 0x50..0x60",
    "`narrow r3, r3, 4096` trapped: out of bounds: 4,096 bytes at 0x60, outside 0x60..0x70",
    "`load8 r5, r4, 0` trapped: not a genuine pointer",
    "`load8 r5, r4, 0` trapped: not a genuine pointer",
    "`load_slot r4, r2, 0` trapped: the pointer is sealed",
    "`narrow_exact r3, r3, 1001` trapped: the bounds 0xb0..0x499 can't be represented exactly",
    "stopped after 1000 steps",
  ]
}

test "a fault in the allocator is reported too" {
  var stdout = FakeStdout.new(), runtime = Runtime.new()
  with Console = edit stdout {
    runtime.try_client("Too much", ["set r3, 5000", "invoke r30, r1, r2"])
  }

  // The request is padded to 79 granules of 64 bytes.
  expect stdout.out.contains("code outside the client trapped: out of bounds: 5,056 bytes")
}

test "a large object can follow a small one, and can have any size" {
  (size, length) = each((1024, 1024), (129, 130), (1001, 1008))
  var stdout = FakeStdout.new(), runtime = Runtime.new()
  with Console = edit stdout {
    runtime.try_client("Two objects", [
      "set r3, 8",
      "invoke r30, r1, r2",
      "set r3, {size}",
      "invoke r30, r1, r2",
      "get_length r4, r3",
      "halt r4",
    ])
  }

  expect stdout.out.utf8_lossy() == "Two objects\n  halted with {length}\n"
}

fn Runtime.request(edit self, size: Size) -> Outcome {
  client = @machine.load_program(assemble("invoke r30, r1, r2\nhalt r3"))
  @machine.start(client, [:pointer(@sealed_code), :pointer(@sealed_state), :number(size)])
  @machine.run(max_steps: 1000)
}

type Request = Int where 0 <= it <= heap_size

test "each request gets an object of its own, until the heap is full" (sizes: [Request]) {
  var runtime = Runtime.new()
  :halted(:pointer(empty)) = runtime.request(0) else panic("a new heap had no room")
  heap_top = empty.address + heap_size
  var used_up_to = empty.address

  for size in sizes {
    if runtime.request(size) is :halted(:pointer(object)) {
      expect object.address == object.bounds.base and object.address % 8 == 0
      expect used_up_to <= object.bounds.base and object.bounds.top <= heap_top
      expect size <= object.bounds.length() <= size + size / 64
      used_up_to = object.bounds.top
    } else {
      // Aligning and padding each waste less than a granule, or a slot if that's larger.
      expect used_up_to + size + 2 * max(size / 63, 8) > heap_top
    }
  }
}
