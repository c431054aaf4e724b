// The terms that the claims about memory are stated in. They repeat parts of the code on purpose,
// so that a slip there doesn't change the claims too.
part of memory

internal spec fn Memory.has_slot(self, slot: Int) -> Bool { 8 * slot < @bytes.size }

// Whether the pointer may be used on the `size` bytes at `at`, and this memory has them.
internal spec fn Memory.permits(
  self,
  through: Pointer,
  permission: Permission,
  at: Int,
  size: Int,
) -> Bool {
  through.may(permission, at, size) and at + size <= @bytes.size
}

// Each byte outside start..end is as it was before, and so is the tag of each slot outside it.
internal spec fn Memory.only_changed_in(self, before: Memory, start: Int, end: Int) -> Bool {
  @bytes.size == before.bytes.size
    and (every at in 0..@bytes.size { start <= at < end or @bytes[at] == before.bytes[at] })
    and every slot: Size {
      if @has_slot(slot) and not overlaps(slot, start, end) {
        @tags.has(slot) == before.tags.has(slot)
      }
    }
}

// The bytes in start..end are the same in both, and so are the tags of their slots.
internal spec fn Memory.agrees_in(self, other: Memory, start: Int, end: Int) -> Bool {
  @bytes.size == other.bytes.size
    and (every at in 0..@bytes.size {
      if start <= at < end { @bytes[at] == other.bytes[at] }
    })
    and every slot: Size {
      if @has_slot(slot) and overlaps(slot, start, end) { @tags.has(slot) == other.tags.has(slot) }
    }
}

// Each slot with a byte in start..end is untagged, and every other tag is as it was before.
internal spec fn Memory.only_lost_tags_in(self, before: Memory, start: Int, end: Int) -> Bool {
  @bytes.size == before.bytes.size and every slot: Size {
    if @has_slot(slot) {
      @tags.has(slot) == (before.tags.has(slot) and not overlaps(slot, start, end))
    }
  }
}

// No byte has changed, and just the slots whose pointers lay in start..end have lost their tags.
internal spec fn Memory.only_revoked(self, before: Memory, start: Int, end: Int) -> Bool {
  @only_revoked_below(@bytes.size / 8, before, start, end)
}

spec fn Memory.only_revoked_below(self, limit: Int, before: Memory, start: Int, end: Int) -> Bool {
  @bytes == before.bytes and every slot: Size {
    if @has_slot(slot) {
      @tags.has(slot)
        == (before.tags.has(slot) and not (slot < limit and before.slot_lies_in(slot, start, end)))
    }
  }
}

spec fn Memory.slot_lies_in(self, slot: Int, start: Int, end: Int) -> Bool {
  0 <= slot < @bytes.size / 8
    and Pointer.from_bits(@bits_in(slot)) is some(held)
    and held.lies_in(start, end)
}

// The `size` bytes at `to` are those that were at `from`. Each slot that came whole loads as its
// original did, and the other slots with a byte in the block are untagged.
internal spec fn Memory.holds_copy(self, before: Memory, from: Int, to: Int, size: Int) -> Bool {
  size >= 0
    and 0 <= from <= before.bytes.size - size
    and 0 <= to <= @bytes.size - size
    and @bytes[to..to + size] == before.bytes[from..from + size]
    and every slot: Size {
      if source_slot(slot, from, to, size) is some(source) {
        @load_slot(8 * slot) == before.load_slot(8 * source)
      } else if overlaps(slot, to, to + size) {
        not @tags.has(slot)
      }
    }
}

// The slot that a copy fills this one from, if it moves all of one slot to all of this one.
spec fn source_slot(slot: Int, from: Int, to: Int, size: Int) -> Int? {
  is_filled = to <= 8 * slot and 8 * slot + 8 <= to + size
  if is_filled and from % 8 == to % 8 { slot + from / 8 - to / 8 } else { none }
}

spec fn tag_after_copy(tags: Tags, slot: Int, from: Int, to: Int, size: Int) -> Bool {
  if source_slot(slot, from, to, size) is some(source) { return tags.has(source) }
  tags.has(slot) and not overlaps(slot, to, to + size)
}

spec fn overlaps(slot: Int, start: Int, end: Int) -> Bool {
  max(start, 8 * slot) < min(end, 8 * slot + 8)
}

// The `width` bytes at `at` are the low bytes of the number.
internal spec fn Memory.holds_number(self, at: Int, width: Int, number: Int) -> Bool {
  0 <= at <= @bytes.size - width and every i in 0..8 {
    if i < width { @bytes[at + i] == u8.wrap(number >> (8 * i)) }
  }
}

spec fn Memory.bits_in(self, slot: Int) -> u64 { @bytes.load_le64(8 * slot) }

// No pointer that's stored here grants the right.
internal spec fn Memory.lacks(self, right: Right) -> Bool {
  every slot in 0..@bytes.size / 8 {
    not (@tags.has(slot) and Pointer.from_bits(@bits_in(slot)) is some(held) and held.grants(right))
  }
}
