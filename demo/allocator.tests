import random
import tether { Fault, Outcome }

const enough_steps = 10_000

// Runs a client that has `argument` in r3.
fn Runtime.run(
  edit self,
  lines: [Str],
  argument: Value,
  max_steps: Size = enough_steps,
) -> Outcome {
  @start(@machine.load_program(assemble(lines.join("\n"))), argument)
  @machine.run(max_steps)
}

fn Runtime.request(edit self, size: Size, max_steps: Size = enough_steps) -> Outcome {
  @run(["invoke r30, r1, r2", "halt r3"], :number(size), max_steps)
}

fn Runtime.object(edit self, size: Size) -> Pointer {
  :halted(:pointer(object)) = @request(size) else panic("the heap had no room")
  object
}

fn Runtime.frees(edit self, argument: Value) -> Bool {
  outcome = @run(["invoke r30, r4, r2", "halt r0"], argument)
  expect outcome != :out_of_steps
  outcome is :halted(_)
}

// Whether each byte is 0, and no slot is a pointer.
fn Runtime.is_blank(self, object: Pointer) -> Bool {
  length = object.bounds.length()
  @machine.load_bytes(object, 0, length).all(byte => byte == 0)
    and List
      .filled_by(length / 8, slot => 8 * slot)
      .all(at => @machine.load_slot(object, at) == :number(0))
}

test "a large object can follow a small one, and can have any size" {
  (size, length) = each((1024, 1024), (129, 130), (1001, 1008))
  var runtime = Runtime.new()
  _ = runtime.object(16)
  _ = runtime.object(8)
  expect runtime.object(size).bounds.length() == length
}

type Request = Int where 0 <= it <= heap_size

test "each request gets an object of its own, until the heap is full" (sizes: [Request]) {
  var runtime = Runtime.new()
  :halted(:pointer(empty)) = runtime.request(0, 1000) else panic("a new heap had no room")
  heap_top = empty.address + heap_size
  var used_up_to = empty.address

  for size in sizes {
    if runtime.request(size, 1000) is :halted(:pointer(object)) {
      expect object.address == object.bounds.base and object.address % 8 == 0
      expect used_up_to <= object.bounds.base and object.bounds.top <= heap_top
      expect size <= object.bounds.length() <= size + size / 64
      used_up_to = object.bounds.top
    } else {
      // Aligning and padding each waste less than a granule, or a slot if that's larger.
      expect used_up_to + size + 2 * max(size / 63, 8) > heap_top
    }
  }
}

test "one object's memory serves 10,000 requests, and is all zeros each time" {
  set_time_limit(120s)
  client = """
      set r10, 10000
      set r11, 1024
    again:
      move r3, r11
      invoke r30, r1, r2
      set r5, 0
    fill:
      load_slot r6, r3, r5
      load_slot r7, r3, r5 + 8
      bit_or r6, r6, r7  ; No pointer here has the address 0.
      bne r6, r0, done
      store64 r10, r3, r5
      store_slot r1, r3, r5 + 8  ; Revoking the object doesn't clear this pointer.
      add r5, r5, 16
      blt r5, r11, fill
      invoke r30, r4, r2
      sub r10, r10, 1
      bne r10, r0, again
    done:
      halt r10
    """
  var runtime = Runtime.new()
  expect runtime.run([client], :number(0), 100_000_000) == :halted(:number(0))
}

test "a stale pointer or half an object traps, and the allocator goes on working" {
  var runtime = Runtime.new()
  attack = each(
    "load64 r6, r5, 0",
    "move r3, r5\ninvoke r30, r4, r2",
    "narrow_exact r3, r3, 8\ninvoke r30, r4, r2",
  )
  outcome = runtime.run(
    [
      "invoke r30, r1, r2",
      "move r5, r3",
      "invoke r30, r4, r2",
      "set r3, 16",
      "invoke r30, r1, r2",
      "move r7, r3",
      "store_slot r7, r7, 0",
      attack,
      "halt r0",
    ],
    :number(16),
  )
  expect outcome is :faulted(Fault { cause: :not_a_pointer, .. })
  :pointer(live) = runtime.machine.register(7) else panic("the live object was revoked")
  expect runtime.machine.register(5) == :number(live.address)

  expect runtime.run(["load_slot r5, r3, 0", "halt r5"], :pointer(live)) == :halted(:pointer(live))
  expect runtime.object(16).address == live.bounds.top
  expect runtime.frees(:pointer(live))
}

test "free refuses any pointer that differs from the one that the allocator gave out" {
  var runtime = Runtime.new()
  empty = runtime.object(0)
  live = runtime.object(16)
  freed = runtime.object(16)
  expect runtime.frees(:pointer(freed))
  key = runtime.machine.new_key(127)

  attempt = each(
    empty,
    freed,  // The host's copy is still genuine.
    live.narrowed(0),
    live.offset_by(8).narrowed(0),
    live.offset_by(8).narrowed(8),
    live.offset_by(1).narrowed(15),
    live.offset_by(8),
    live.restricted(1),
    live.restricted(2),
    live.sealed_with(key),
    key.offset_by(live.address - key.address).narrowed(16),
    runtime.machine.allocate(16),
    runtime.sealed_state,
    runtime.sealed_free,
  )
  runtime.machine.store_slot(live, 0, :pointer(live))
  expect not runtime.frees(:pointer(attempt))
  expect not runtime.frees(:number(live.address))

  expect runtime.machine.load_slot(live, 0) == :pointer(live)
  expect runtime.object(16) == freed
  expect runtime.object(16).address == freed.bounds.top
  expect runtime.frees(:pointer(live))
}

test "any request of the same padded size reuses an object, even one that fills the heap" {
  var runtime = Runtime.new()
  (first, second) = each((1, 1), (13, 13), (1001, 1008), (heap_size, heap_size - 31))
  object = runtime.object(first)
  runtime.machine.store_bytes(object, 0, List.filled(object.bounds.length(), u8(0xff)))
  expect runtime.frees(:pointer(object))
  expect runtime.object(second) == object
  expect runtime.is_blank(object)
}

test "freed memory serves no other size, even if the heap is otherwise full" {
  var runtime = Runtime.new()
  :halted(whole) = runtime.request(4096, 5000) else panic("a new heap had no room")
  expect runtime.run(["invoke r30, r4, r2", "halt r0"], whole, 5000) == :halted(:number(0))
  expect runtime.request(16, 5000) is :faulted(trap)
    and trap.cause is :out_of_bounds(_)
    and runtime.sealed_allocate.bounds.covers(trap.pc, 8)
  expect runtime.request(4096, 5000) == :halted(whole)
}

test "neither call leaves the client a pointer of the allocator's" {
  var runtime = Runtime.new()
  calls = ["invoke r30, r1, r2", "invoke r30, r4, r2", "set r3, 16\ninvoke r30, r1, r2"]
  count = each(1, 2, 3)
  expect runtime.run(calls[..count] + ["set r30, 0", "halt r0"], :number(16)) is :halted(_)
  expect runtime.machine.register(u8(each(5..32))) is :number(_)
  if runtime.machine.register(3) is :pointer(object) { expect object.bounds.length() == 16 }
}

// Abandons a client that was freeing `object` and asking for another, in a copy of the runtime.
// `shelf` held a pointer to that object.
fn Runtime.expect_one_owner(take self, object: Pointer, shelf: Pointer) {
  is_kept = @machine.load_slot(shelf, 0) is :pointer(_)
  is_given_again =
    @machine.register(3) == :pointer(object) and not is_kept and @machine.register(31) is :number(_)
  (first, second) = (@object(16), @object(16))
  expect first != second and @is_blank(first) and @is_blank(second)
  if is_kept or is_given_again { expect first != object and second != object }
}

test "a client that's stopped at any step leaves no object with two owners" {
  var runtime = Runtime.new()
  shelf = runtime.machine.allocate(8)
  object = runtime.object(16)
  runtime.machine.store_slot(shelf, 0, :pointer(object))
  runtime.machine.store_bytes(object, 0, "sixteen bytes ..")

  client = ["invoke r30, r4, r2", "set r3, 16", "invoke r30, r1, r2", "halt r0"]
  var outcome = runtime.run(client, :pointer(object), max_steps: 0)
  while outcome == :out_of_steps {
    runtime.expect_one_owner(object, shelf)

    // This runs one instruction, or pays half of what the revoke owes, which changes nothing else.
    outcome = runtime.machine.run(max(1, runtime.machine.steps_owed() / 2))
  }

  expect outcome == :halted(:number(0))
  runtime.expect_one_owner(object, shelf)
}

test "in any series of requests and frees, live objects stay apart and intact" (seed: u64) {
  var runtime = Runtime.new(), rng = random.new(seed)
  var live = List<Pointer>(), freed = List<Pointer>()
  for _ in 0..30 {
    if not live.is_empty() and rng.below(5) < 2 {
      object = live.swap_remove(rng.below(live.size))
      expect runtime.frees(:pointer(object))
      freed.push(object)
      continue
    }

    (size, padded) = [(1, 1), (8, 8), (13, 13), (16, 16), (129, 130), (130, 130)][rng.below(6)]
    object = runtime.object(size)
    expect object.bounds.length() == padded and runtime.is_blank(object)
    expect freed.has(object) == freed.any(other => other.bounds.length() == padded)
    expect live.all(
      other => other.bounds.top <= object.address or object.bounds.top <= other.address
    )
    runtime.machine.store_bytes(object, 0, List.filled(padded, u8(0xff)))
    freed.retain(other => other != object)
    live.push(object)
  }

  for object in live {
    expect runtime.machine.load_bytes(object, 0, object.bounds.length()).all(byte => byte == 0xff)
  }
}

// A client gets an object, keeps it in r6, and lends the r3 that `loan` makes of it to a second
// program. That runs `attack`, calls `free` and returns, and then the owner loads from its object.
fn Runtime.lend(edit self, size: Size, loan: Str, attack: Str = "") -> Outcome {
  borrower = @machine.load_program(assemble("{attack}\ninvoke r30, r4, r2\njump_to r20"))
  owner = """
    move r5, r3
    set r3, {size}
    invoke r30, r1, r2
    move r6, r3
    {loan}
    call_to r20, r5
    load64 r7, r6, 0
    halt r7
    """
  @run([owner], :pointer(borrower))
}

test "a borrower can't free an object that it may only load, only store, or reach part of" {
  var runtime = Runtime.new()
  loan = each("restrict r3, r3, 1", "restrict r3, r3, 2", "narrow_exact r3, r3, 8")
  expect runtime.lend(16, loan) is :faulted(trap) and runtime.sealed_free.bounds.covers(trap.pc, 8)
  expect runtime.run(["load64 r7, r3, 0", "halt r7"], runtime.machine.register(6))
    == :halted(:number(0))
}

test "a borrower can free an object by moving its loan, or through a pointer that's stored there" {
  var runtime = Runtime.new()
  (size, loan, attack) = each(
    (16, "offset r3, r3, 8", "offset r3, r3, -8"),
    (2048, "offset r3, r3, 8\nnarrow r3, r3, 2040", "offset r3, r3, -8"),
    (16, "store_slot r3, r3, 0\nnarrow_exact r3, r3, 8\nrestrict r3, r3, 1", "load_slot r3, r3, 0"),
  )
  outcome = runtime.lend(size, loan, attack)
  owners_load = runtime.machine.register(20).as_number()
  expect outcome == :faulted(Fault { pc: owners_load, cause: :not_a_pointer })
}

test "a loan frees its object just if it's unsealed, may load and store, and is whole" (seed: u64) {
  var runtime = Runtime.new(), rng = random.new(seed)
  object = runtime.object(1 + rng.below(1 << rng.below(13)))
  length = object.bounds.length()

  // A loan is often nearly whole, so that rounding may widen it.
  start = rng.below(min(length, 1 << rng.below(6)))
  end = length - rng.below(min(length - start, 1 << rng.below(6)))
  part = object.offset_by(start).narrowed(end - start)
  var loan = part.offset_by(rng.below(64) - 32).restricted(u8(min(rng.below(8), 3)))
  if rng.below(8) == 0 { loan = loan.sealed_with(runtime.machine.new_key()) }

  to_base = "get_base r5, r3\nsub r5, r5, r3\noffset r3, r3, r5"
  outcome = runtime.run([to_base, "invoke r30, r4, r2", "halt r0"], :pointer(loan))
  may_free = not loan.is_sealed()
    and loan.allows(:load)
    and loan.allows(:store)
    and loan.bounds == object.bounds
  expect (outcome is :halted(_)) == may_free
  expect runtime.frees(:pointer(object)) == not may_free
}
