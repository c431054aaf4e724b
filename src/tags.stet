// One bit for each slot of memory, which says whether the slot holds a genuine pointer.

// How many slots share a byte of tags.
internal const group_size = 8

// Bit n of groups[i] is the tag of slot 8 * i + n.
internal type Tags { internal readonly groups: List<u8> }

internal fn Tags.cleared(group_count: Size) -> Tags {
  Tags { groups: List.filled(group_count, u8(0)) }
}

// How many slots have a tag, whether it's set or not.
internal fn Tags.size(self) -> Int { group_size * @groups.size }

internal fn Tags.has(self, slot: Size) -> Bool {
  require slot < @size()

  (@groups[slot >> 3] & mask_for(slot)) != 0
}

internal fn Tags.has_any_in(self, group: Size) -> Bool {
  require group < @groups.size

  @groups[group] != 0
}

internal inline fn Tags.set(edit self, slot: Size, is_tagged: Bool) {
  require slot < @size()
  claim @size() == (old self).size()
  claim every other: Size {
    if other < @size() {
      @has(other) == if other == slot { is_tagged } else { (old self).has(other) }
    }
  }

  if is_tagged {
    @groups[slot >> 3] |= mask_for(slot)
  } else {
    @groups[slot >> 3] &= ~mask_for(slot)
  }
}

fn mask_for(slot: Size) -> u8 { u8(1) << (slot & 7) }
