// Times the processor on several kinds of program. With --full, it also fills 4 GB of memory.
import tether { Machine, assemble }

// Each program gets its data in r1, a count in r2 and a key in r3.

const arithmetic = """
    set r4, 1
  again:
    shl r5, r4, 13
    bit_xor r4, r4, r5
    shr r5, r4, 7
    bit_xor r4, r4, r5
    sub r2, r2, 1
    bne r2, r0, again
    halt r4
  """

// Counts the primes below r2.
const sieve = """
    set r4, 2
  candidate:
    load8 r5, r1, r4
    bne r5, r0, next
    add r6, r6, 1
    set r7, 1
    mul r5, r4, r4
    bge r5, r2, next
  cross_out:
    store8 r7, r1, r5
    add r5, r5, r4
    blt r5, r2, cross_out
  next:
    add r4, r4, 1
    blt r4, r2, candidate
    halt r6
  """

const protected_calls = """
    point_to r4, method
    seal r4, r4, r3
    seal r1, r1, r3
  again:
    invoke r30, r4, r1
    bne r5, r2, again
    halt r5
  method:
    load64 r5, r31, 0
    add r5, r5, 1
    store64 r5, r31, 0
    set r31, 0
    jump_to r30
  """

// Carves out r2 nodes of one slot each, links them, and then counts them.
const linked_list = """
  link:
    narrow_exact r4, r1, 8
    store_slot r5, r4, 0
    move r5, r4
    offset r1, r1, 8
    sub r2, r2, 1
    bne r2, r0, link
  walk:
    load_slot r5, r5, 0
    add r2, r2, 1
    bne r5, r0, walk
    halt r2
  """

fn time_program(name: Str, source: Str, data_size: Size, count: Int) {
  program = assemble(source)
  var machine = Machine.with_room_for([program.size, data_size])
  entry = machine.load_program(program)
  area = machine.allocate(data_size)
  key = machine.new_key()
  machine.start(entry, [:pointer(area), :number(count), :pointer(key)])

  start = Clock.monotonic()
  :halted(answer) = machine.run(1 << 40) else panic("a benchmark didn't halt")
  seconds = (Clock.monotonic() - start).float_seconds()
  speed = "{(F64(machine.steps()) / seconds / 1e6).to_fixed(0)} million instructions a second"
  Console.print("{name}: {answer.as_number()} in {seconds.to_fixed(2)} s, at {speed}")
}

fn main() {
  time_program("arithmetic", arithmetic, 0, 50_000_000)
  time_program("sieve", sieve, 10_000_000, 10_000_000)
  time_program("protected calls", protected_calls, 8, 20_000_000)
  time_program("linked list", linked_list, 160_000_000, 20_000_000)

  // The largest object that leaves room for the program, since it's aligned to 32 MiB.
  largest = tether.max_memory_size - (32 << 20)
  if Env.args() is ["--full"] {
    time_program("list that fills memory", linked_list, largest, largest / 8)
  }
}
