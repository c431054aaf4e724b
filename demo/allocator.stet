// A tiny safe runtime, whose allocator is a protected module. It frees and reuses objects.
import tether { Machine, Pointer, Value, assemble }

// The allocator's sealed state is the heap, followed by its records. So its pointer is wider than
// any object, as `revoke` requires. These are offsets in it.
pub const heap_size = 4096
const used_at = heap_size  // How much of the heap has ever been given out.

// The list of freed objects. Each holds its length in 4 bytes, and then a link in the next 4. A
// link is the offset of the next link, or 0.
const first_link_at = used_at + 8

// 2 bytes for each slot of the heap, with the length of the live object that starts there, or 0.
const lengths_at = first_link_at + 8
const state_size = lengths_at + 2 * (heap_size / 8 + 1)  // An empty object can start at the end.

// Both calls have the opened state in r31 and the way back in r30, and may overwrite r27 to r29. An
// offset is from the start of the state, so a pointer minus r31 is its offset.

// Takes a size in r3, and returns a pointer to that many zeroed bytes there. A large object is
// aligned and padded, so that its bounds are exact. r28 is the padded length throughout.
const allocate = """
    padded_length r28, r3
    set r29, {first_link_at}
  search:
    ; r27 is the offset of a link, and r29 is what that holds. A length is 4 bytes before its link.
    move r27, r29
    load32 r29, r31, r27
    beq r29, r0, carve
    load32 r3, r31, r29 - 4
    bne r3, r28, search
    load32 r3, r31, r29  ; This one has the right length, so it's taken off the list.
    store32 r3, r31, r27
    offset r3, r31, r29 - 4
    narrow_exact r3, r3, r28
    offset r29, r31, r29 - 4
    set r27, 0
  wipe:
    ; r29 points to the object with the state's bounds, since its last slot may be only partly the
    ; object's. r27 is how many bytes have been wiped.
    store64 r0, r29, r27
    add r27, r27, 8
    blt r27, r28, wipe
    jump record
  carve:
    ; r29 points to the heap's first unused byte, and has just the heap's bounds, so a request that
    ; doesn't fit traps. r27 is minus its address, and later the offset of the new object's end.
    narrow_exact r29, r31, {heap_size}
    load64 r3, r31, {used_at}
    offset r29, r29, r3
    alignment_for r3, r28
    sub r3, r3, 1
    bit_or r3, r3, 7  ; Even a small object starts on a slot.
    sub r27, r0, r29
    bit_and r3, r3, r27  ; This is the distance to the next aligned address.
    offset r29, r29, r3
    narrow_exact r3, r29, r28
    sub r27, r3, r31
    add r27, r27, r28
    store64 r27, r31, {used_at}
  record:
    ; r27 is the object's offset, and then its entry's place among the lengths. That's 2 bytes for
    ; each 8, and the object starts on a slot, so one shift divides exactly.
    sub r27, r3, r31
    shr r27, r27, 2
    store16 r28, r31, r27 + {lengths_at}
    set r29, 0  ; The caller mustn't find the heap or the state in a register.
    set r31, 0
    jump_to r30
  """

// Takes a pointer in r3, just as `allocate` returned it, and frees its object. It changes nothing
// until every check has passed. The object joins the list last, so a client that's stopped partway
// can't leave one that's both in use and on the list. r28 is the pointer's length throughout.
const free = """
    get_length r28, r3
    narrow_exact r3, r3, r28  ; This traps if it's sealed, or its address isn't its base.
    beq r28, r0, refuse

    ; r27 is the pointer's permissions, and r29 is those that every object has.
    get_permissions r27, r3
    get_permissions r29, r31
    bne r27, r29, refuse  ; It may be a key, or lent for reading.

    ; r27 is the pointer's offset, which has to be below the heap's size, in r29.
    sub r27, r3, r31
    set r29, {heap_size}
    bgeu r27, r29, refuse

    ; r27 becomes the place of its slot's entry, and r29 the length that's recorded there. A
    ; client's pointer needn't start on a slot, so this rounds down to one first. A single shift by
    ; 2 could give an odd place, and read half of one entry and half of the next.
    shr r27, r27, 3
    shl r27, r27, 1
    load16 r29, r31, r27 + {lengths_at}
    bne r29, r28, refuse

    ; r29 points to the object with the state's bounds, so it may revoke it, and survives.
    sub r29, r3, r31
    offset r29, r31, r29
    revoke r29, r28
    store16 r0, r31, r27 + {lengths_at}

    ; r27 is the list's first link, which the object takes over, and then the offset of its own.
    store32 r28, r29, 0
    load32 r27, r31, {first_link_at}
    store32 r27, r29, 4
    sub r27, r29, r31 - 4  ; This is r29 - (r31 - 4), which is the object's offset plus 4.
    store32 r27, r31, {first_link_at}
    set r29, 0
    set r31, 0
    jump_to r30
  refuse:
    jump_to r0  ; This always traps.
  """

pub data Runtime {
  machine: Machine,
  sealed_allocate: Pointer,
  sealed_free: Pointer,
  sealed_state: Pointer,
}

pub fn Runtime.new() -> Runtime {
  var machine = Machine.new(1 << 16)
  key = machine.new_key()
  sealed_state = machine.allocate(state_size).sealed_with(key)
  sealed_allocate = machine.load_program(assemble(allocate)).sealed_with(key)
  sealed_free = machine.load_program(assemble(free)).sealed_with(key)
  Runtime { machine, sealed_allocate, sealed_free, sealed_state }
}

// Starts a client. It has `allocate` in r1, the allocator's state in r2, `argument` in r3 and
// `free` in r4, so it allocates by `invoke r30, r1, r2` and frees by `invoke r30, r4, r2`.
pub fn Runtime.start(edit self, entry: Pointer, argument: Value) {
  @machine.start(entry, [
    :pointer(@sealed_allocate),
    :pointer(@sealed_state),
    argument,
    :pointer(@sealed_free),
  ])
}
