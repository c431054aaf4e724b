// Genuine pointers, and every way to derive one from another. Only this module can build a Pointer.
import ./bounds { Address, Bounds, decompress }
import ./fault { Cause, Overreach }

pub table Permission | mask: Permissions {
  load               | 1
  store              | 2
  execute            | 4
  seal               | 8
}

// A set of permissions, as the sum of their masks.
pub type Permissions = u8 where it <= all_permissions

pub const all_permissions = 15

pub const max_seal = 255

// A pointer is kept decompressed, so that checking an access takes two comparisons. The claim says
// that it can always be compressed again.
pub type Pointer {
  pub readonly address: Address,
  pub readonly bounds: Bounds,
  pub readonly permissions: Permissions,
  // The number of the seal, or 0 if it isn't sealed.
  pub readonly seal: u8 = 0,
}
  claim @bounds.is_representable() and @bounds.window_has(@address)
  // A key covers only seals' numbers.
  claim if (@permissions & Permission.seal.mask) != 0 { are_seals(@bounds) }

fn are_seals(range: Bounds) -> Bool { 1 <= range.base and range.top <= max_seal + 1 }

pub Pointer is Equal

// A pointer that has no parent.
internal fn Pointer.root(range: Bounds, permissions: Permissions) -> Pointer {
  require range.is_representable()
  require (permissions & Permission.seal.mask) == 0 or are_seals(range)

  Pointer { address: range.base, bounds: range, permissions }
}

pub fn Pointer.allows(self, permission: Permission) -> Bool {
  // Most other claims call this, so it's pinned to the documented bits.
  claim result == match permission {
    :load => @permissions % 2 == 1
    :store => @permissions / 2 % 2 == 1
    :execute => @permissions / 4 % 2 == 1
    :seal => @permissions / 8 == 1
  }

  (@permissions & permission.mask) != 0
}

pub fn Pointer.is_sealed(self) -> Bool { @seal != 0 }

fn Pointer.refuse_if_sealed(self) fails Cause {
  if @is_sealed() { fail :sealed }
}

// Whether this pointer reaches no byte, and has no permission, that `parent` doesn't.
pub spec fn Pointer.is_within(self, parent: Pointer) -> Bool {
  parent.bounds.base <= @bounds.base
    and @bounds.top <= parent.bounds.top
    and (@permissions & ~parent.permissions) == 0
}

// Whether the two differ in nothing but their seals.
internal spec fn Pointer.is_same_under_seal(self, other: Pointer) -> Bool {
  @address == other.address and @bounds == other.bounds and @permissions == other.permissions
}

// Whether it's unsealed, and has these permissions and no others.
internal spec fn Pointer.may_only(self, granted: [Permission]) -> Bool {
  @seal == 0 and every permission: Permission { @allows(permission) == granted.has(permission) }
}

// Whether it may be used on all the `size` bytes that start at the address `at`.
internal spec fn Pointer.may(self, permission: Permission, at: Int, size: Int) -> Bool {
  @seal == 0 and @allows(permission) and @bounds.base <= at and at + size <= @bounds.top
}

// The right to do one thing at one address. A sealed pointer grants it only if `counts_sealed`.
internal spec data Right { permission: Permission, address: Int, counts_sealed: Bool }

internal spec fn Pointer.grants(self, right: Right) -> Bool {
  @allows(right.permission)
    and @bounds.base <= right.address < @bounds.top
    and (right.counts_sealed or @seal == 0)
}

// Returns the address of the `size` bytes at `offset`, if the pointer may be used on them.
pub inline fn Pointer.authorize(self, permission: Permission, offset: Int, size: Int) -> Address
    fails Cause {
  claim succeeds
    == (@seal == 0
      and @allows(permission)
      and size >= 0
      and @bounds.base <= @address + offset
      and @address + offset + size <= @bounds.top)
  claim if succeeds { result == @address + offset }

  @refuse_if_sealed()
  if not @allows(permission) { fail :missing_permission(permission) }
  @span(offset, size).base
}

inline fn Pointer.span(self, offset: Int, size: Int) -> Bounds fails Cause {
  address = @address_at(offset)
  if not @bounds.covers(address, size) {
    fail :out_of_bounds(Overreach { address, size, bounds: @bounds })
  }

  Bounds { base: address, top: address + size }
}

// The processor adds in 64 bits. A sum that wraps is negative, so it's outside every range.
fn Pointer.address_at(self, offset: Int) -> Int { offset +% @address }

// Moves the address. It may leave the bounds, as long as they can still be recovered from it.
pub inline fn Pointer.offset_by(self, offset: Int) -> Pointer fails Cause {
  claim succeeds
    == (@seal == 0 and Address.of(@address + offset) is some(moved) and @bounds.window_has(moved))
  claim if succeeds { result.is_within(self) and result.bounds == @bounds }
  claim if succeeds { result.address == @address + offset }
  claim if succeeds { result.permissions == @permissions and result.seal == 0 }

  @refuse_if_sealed()
  address = @address_at(offset)
  if not @bounds.window_has(address) { fail :unrepresentable_address(address) }
  Pointer { ..self, address }
}

// Narrows the bounds to `length` bytes from the address, rounded out to a representable range.
pub fn Pointer.narrowed(self, length: Int) -> Pointer fails Cause {
  claim succeeds == @can_narrow_to(length)
  claim if succeeds { result.is_within(self) and result.address == @address }
  claim if succeeds {
    result.bounds.base <= @address and @address + length <= result.bounds.top
  }

  claim if succeeds { 31 * (result.bounds.length() - length) <= length }
  claim if @narrowed_exactly(length) returns exact { succeeds and result == exact }
  claim if succeeds { result.permissions == @permissions and result.seal == 0 }

  @refuse_if_sealed()
  request = @span(0, length)
  proof bounds.rounding_stays_inside(@bounds, request)
  Pointer { ..self, bounds: request.rounded_out() }
}

// Narrows the bounds to exactly `length` bytes from the address.
pub inline fn Pointer.narrowed_exactly(self, length: Int) -> Pointer fails Cause {
  claim succeeds
    == (@can_narrow_to(length)
      and Bounds { base: @address, top: @address + length }.is_representable())
  claim if succeeds { result.is_within(self) and result.address == @address }
  claim if succeeds {
    result.bounds.base == @address and result.bounds.top == @address + length
  }

  claim if succeeds { result.permissions == @permissions and result.seal == 0 }

  @refuse_if_sealed()
  request = @span(0, length)
  if not request.is_representable() { fail :inexact_bounds(request) }
  Pointer { ..self, bounds: request }
}

pub spec fn Pointer.can_narrow_to(self, length: Int) -> Bool {
  @seal == 0 and @bounds.base <= @address <= @address + length <= @bounds.top
}

// Drops each permission that isn't in `keep`.
pub fn Pointer.restricted(self, keep: Permissions) -> Pointer fails Cause {
  claim succeeds == (@seal == 0)
  claim if succeeds { result.is_within(self) }
  claim if succeeds {
    every permission: Permission {
      result.allows(permission) == (@allows(permission) and (keep & permission.mask) != 0)
    }
  }

  claim if succeeds {
    result.address == @address and result.bounds == @bounds and result.seal == 0
  }

  @refuse_if_sealed()
  Pointer { ..self, permissions: @permissions & keep }
}

// A key is a pointer with permission to seal. Its addresses are seals' numbers, and not memory.
pub fn Pointer.sealed_with(self, key: Pointer) -> Pointer fails Cause {
  claim succeeds == (@seal == 0 and key.allows(:seal) and key.can_narrow_to(1))
  claim if succeeds {
    result.is_same_under_seal(self) and result.seal == key.address and result.seal != 0
  }

  @refuse_if_sealed()
  number = key.authorize(:seal, 0, 1)
  if not (1 <= number <= max_seal) { panic("a key's bounds only ever hold seals' numbers") }
  Pointer { ..self, seal: u8(number) }
}

// Opens the two halves of a protected call. Nothing else removes a seal.
internal inline fn open_pair(code: Pointer, object: Pointer) -> (Pointer, Pointer) fails Cause {
  claim succeeds == (code.seal != 0 and code.seal == object.seal and not object.allows(:execute))
  claim if succeeds { result.0.is_same_under_seal(code) and result.0.seal == 0 }
  claim if succeeds { result.1.is_same_under_seal(object) and result.1.seal == 0 }

  if not code.is_sealed() or not object.is_sealed() { fail :not_sealed }
  if code.seal != object.seal { fail :different_seals }

  // Otherwise a caller could make a module treat its own code as one of its objects.
  if object.allows(:execute) { fail :executable_object }
  (Pointer { ..code, seal: 0 }, Pointer { ..object, seal: 0 })
}

// Returns the `length` bytes from the address, if this pointer may revoke them. They can't be all
// of its bounds, or a client could free an object behind its allocator's back.
internal fn Pointer.range_to_revoke(self, length: Int) -> Bounds fails Cause {
  claim succeeds == @may_revoke(length)
  claim if succeeds { result.base == @address and result.top == @address + length }

  _ = @authorize(:store, 0, length)
  range = @narrowed_exactly(length).bounds
  if range == @bounds { fail :revoking_whole_bounds }
  range
}

internal spec fn Pointer.may_revoke(self, length: Int) -> Bool {
  length >= 0
    and @may(:store, @address, length)
    and Bounds { base: @address, top: @address + length }.is_representable()
    and length < @bounds.top - @bounds.base
}

// Whether it points to some bytes of memory, and all of them are in start..end.
internal spec fn Pointer.lies_in(self, start: Int, end: Int) -> Bool {
  not @allows(:seal) and start <= @bounds.base < @bounds.top <= end
}

// Whether revoking the range takes this pointer back. A key's bounds aren't memory.
internal fn Pointer.is_revoked_by(self, range: Bounds) -> Bool {
  claim result == @lies_in(range.base, range.top)

  range.contains(@bounds) and @bounds.length() > 0 and not @allows(:seal)
}

// In memory, a pointer is 64 bits: the address in bits 0 to 31, the bounds in 32 to 51, the
// permissions in 52 to 55 and the seal in 56 to 63.
pub inline fn Pointer.bits(self) -> u64 {
  u64(@address) | (u64(@bounds.compress()) << 32) | (u64(@permissions) << 52) | (u64(@seal) << 56)
}

// This would forge a pointer from any number, so it's only for the bits of a tagged slot.
internal inline fn Pointer.from_bits(bits: u64) -> Pointer? {
  address = try Address.of(bits & 0xffff_ffff)
  range = try decompress(Int((bits >> 32) & 0xf_ffff), address)
  permissions = u8((bits >> 52) & 0xf)
  if (permissions & Permission.seal.mask) != 0 and not are_seals(range) { return none }
  Pointer { address, bounds: range, permissions, seal: u8(bits >> 56) }
}

internal proof fn bits_read_back(pointer: Pointer) {
  claim Pointer.from_bits(pointer.bits()) == pointer

  bounds.compression_is_lossless(pointer.bounds, pointer.address)
}
