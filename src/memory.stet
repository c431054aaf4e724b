// Memory, with one hidden tag bit for each 8-byte slot. Only storing or copying a whole pointer
// sets a tag, and every other write clears the tags of the slots that it touches.
part memory_rules

import ./bounds { Address, Bounds, Length, max_address }
import ./fault { Cause }
import ./pointer { Permission, Pointer, Right }
import ./tags { Tags, group_size }
import ./value { Value }

pub const slot_size = 8

// How many bytes of a number are loaded or stored.
internal type Width = Int where it is 1 | 2 | 4 | 8

internal type Memory { internal readonly bytes: List<u8>, tags: Tags }
  where bytes.size <= max_address and tags.groups.size == (bytes.size + 63) / 64
  // A tagged slot holds a pointer's bits. A write may change its bytes and its tags in either
  // order, as long as they agree when it returns.
  claim every slot in 0..@bytes.size / 8 {
    if @tags.has(slot) { Pointer.from_bits(@bits_in(slot)) is not none }
  }

internal fn Memory.new(size: Length) -> Memory {
  claim result.bytes.size == size
  claim every slot: Size {
    if result.has_slot(slot) { not result.tags.has(slot) }
  }

  Memory { bytes: List.filled(size, u8(0)), tags: Tags.cleared((size + 63) / 64) }
}

// Returns the address of the `size` bytes at `offset` from a pointer, if it may be used on them.
internal inline fn Memory.locate(
  self,
  through: Pointer,
  permission: Permission,
  offset: Int,
  size: Int,
) -> Address fails Cause {
  at = through.authorize(permission, offset, size)
  if at > @bytes.size - size { fail :no_such_memory(at) }
  at
}

// Like `locate`, for a whole slot.
internal inline fn Memory.locate_slot(
  self,
  through: Pointer,
  permission: Permission,
  offset: Int,
) -> Address fails Cause {
  at = @locate(through, permission, offset, slot_size)
  if at % slot_size != 0 { fail :misaligned(at) }
  at
}

// Numbers are little-endian, and needn't be aligned. One of under 8 bytes is unsigned.
internal inline fn Memory.load_number(self, at: Address, width: Width) -> Int {
  require at + width <= @bytes.size

  match width {
    1 => Int(@bytes[at])
    2 => Int(@bytes.load_le16(at))
    4 => Int(@bytes.load_le32(at))
    else => Int.wrap(@bytes.load_le64(at))
  }
}

internal inline fn Memory.store_number(edit self, at: Address, width: Width, number: Int) {
  require at + width <= @bytes.size
  claim @only_lost_tags_in(old self, at, at + width)
  claim @only_changed_in(old self, at, at + width)
  claim @holds_number(at, width, number)
  claim every right: Right {
    if (old self).lacks(right) { @lacks(right) }
  }

  // An unaligned number can straddle two slots.
  @tags.set(at / slot_size, false)
  @tags.set((at + width - 1) / slot_size, false)
  match width {
    1 => @bytes[at] = u8.wrap(number)
    2 => @bytes.store_le16(at, u16.wrap(number))
    4 => @bytes.store_le32(at, u32.wrap(number))
    else => @bytes.store_le64(at, u64.wrap(number))
  }

  prove every slot in 0..@bytes.size / 8 {
    if @tags.has(slot) { @bits_in(slot) == (old self).bits_in(slot) }
  }
}

internal fn Memory.store_bytes(edit self, at: Address, contents: [u8]) {
  require at + contents.size <= @bytes.size
  claim @only_lost_tags_in(old self, at, at + contents.size)
  claim @only_changed_in(old self, at, at + contents.size)
  claim @bytes[at..at + contents.size] == contents

  if contents.is_empty() { return }
  end = at + contents.size
  for slot in at / slot_size..end.ceil_div(slot_size) {
    invariant @only_lost_tags_in(old self, at, slot * slot_size)

    @tags.set(slot, false)
  }

  @bytes[at..end].copy_from(contents)
}

internal inline fn Memory.load_slot(self, at: Address) -> Value {
  require at % slot_size == 0, at + slot_size <= @bytes.size
  claim (result is :pointer(_)) == @tags.has(at / slot_size)
  claim every right: Right {
    if @lacks(right) { result.lacks(right) }
  }

  bits = @bytes.load_le64(at)
  if not @tags.has(at / slot_size) { return :number(Int.wrap(bits)) }
  :pointer(Pointer.from_bits(bits) else panic("a tagged slot always holds a pointer's bits"))
}

internal inline fn Memory.store_slot(edit self, at: Address, stored: Value) {
  require at % slot_size == 0, at + slot_size <= @bytes.size
  claim @only_changed_in(old self, at, at + slot_size)
  claim @load_slot(at) == stored
  claim every right: Right {
    if (old self).lacks(right) and stored.lacks(right) { @lacks(right) }
  }

  match stored {
    :number(number) => {
      @tags.set(at / slot_size, false)
      @bytes.store_le64(at, u64.wrap(number))
    }
    :pointer(genuine) => {
      proof pointer.bits_read_back(genuine)
      @bytes.store_le64(at, genuine.bits())
      prove @bits_in(at / 8) == genuine.bits()
      @tags.set(at / slot_size, true)
    }
  }

  prove every slot in 0..@bytes.size / 8 {
    if slot != at / 8 {
      @bits_in(slot) == (old self).bits_in(slot) and @tags.has(slot) == (old self).tags.has(slot)
    }
  }
}

// Copies bytes, and the pointers among them, as if the whole source were read first.
internal fn Memory.copy_block(edit self, from: Address, to: Address, size: Length) {
  require from + size <= @bytes.size, to + size <= @bytes.size
  claim @only_changed_in(old self, to, to + size)
  claim @holds_copy(old self, from, to, size)
  claim every right: Right {
    if (old self).lacks(right) { @lacks(right) }
  }

  if size == 0 { return }
  @bytes.copy_items(from, to, size)
  copy_tags(edit @tags, from, to, size)

  prove every slot in 0..@bytes.size / 8 {
    if not overlaps(slot, to, to + size) { @bits_in(slot) == (old self).bits_in(slot) }
  }

  prove every slot in 0..@bytes.size / 8 {
    if source_slot(slot, from, to, size) is some(source) {
      @bits_in(slot) == (old self).bits_in(source)
    }
  }
}

// A slot that's filled from just one other gets its tag. Any other slot that's written loses its
// own, or a program could forge a pointer out of pieces.
fn copy_tags(edit tags: Tags, from: Address, to: Address, size: Length) {
  require size > 0, from + size <= slot_size * tags.size(), to + size <= slot_size * tags.size()
  claim tags.size() == (old tags).size()
  claim every slot: Size {
    if slot < tags.size() {
      tags.has(slot) == tag_after_copy(old tags, slot, from, to, size)
    }
  }

  (first, end) = (to / slot_size, (to + size).ceil_div(slot_size))
  for done in 0..end - first {
    invariant every slot: Size {
      is_done = if to <= from { first <= slot < first + done } else { end - done <= slot < end }
      if slot < tags.size() {
        tags.has(slot)
          == if is_done {
            tag_after_copy(old tags, slot, from, to, size)
          } else {
            (old tags).has(slot)
          }
      }
    }

    // If the blocks overlap, this order reads each tag before it's overwritten.
    slot = if to <= from { first + done } else { end - 1 - done }
    source = slot * slot_size - to + from
    is_whole = source % slot_size == 0 and from <= source <= from + size - slot_size
    tags.set(slot, is_whole and tags.has(source / slot_size))
  }
}

// Clears the tag of each stored pointer that the range revokes.
internal fn Memory.revoke(edit self, range: Bounds) {
  claim @only_revoked(old self, range.base, range.top)
  claim every right: Right {
    if (old self).lacks(right) { @lacks(right) }
  }

  // One test skips a whole group of slots, if none holds a pointer.
  for group in 0..@tags.groups.size {
    invariant @only_revoked_below(group_size * group, old self, range.base, range.top)

    if not @tags.has_any_in(group) { continue }
    first = group_size * group
    for slot in first..min(first + group_size, @bytes.size / slot_size) {
      invariant @only_revoked_below(slot, old self, range.base, range.top)

      if @load_slot(slot * slot_size) is :pointer(held) and held.is_revoked_by(range) {
        @tags.set(slot, false)
      }
    }
  }
}
