// Genuine pointers, and every way to derive one from another. Only this module can build a Pointer.
import ./bounds { Address, Bounds, decompress }
import ./fault { Cause, Overreach }

pub table Permission | mask: Permissions {
  load               | 1
  store              | 2
  execute            | 4
  seal               | 8
}

// A set of permissions, as the sum of their masks.
pub type Permissions = u8 where it <= all_permissions

pub const all_permissions = 15

// A pointer is kept decompressed, so that checking an access takes two comparisons. The claim says
// that it can always be compressed again.
pub type Pointer {
  pub readonly address: Address,
  pub readonly bounds: Bounds,
  pub readonly permissions: Permissions,
}
  claim @bounds.is_representable() and @bounds.window_has(@address)

pub Pointer is Equal

// A pointer that has no parent.
internal fn Pointer.root(range: Bounds, permissions: Permissions) -> Pointer {
  require range.is_representable()

  Pointer { address: range.base, bounds: range, permissions }
}

pub fn Pointer.allows(self, permission: Permission) -> Bool {
  (@permissions & permission.mask) != 0
}

// Whether this pointer reaches no byte, and has no permission, that `parent` doesn't.
pub spec fn Pointer.is_within(self, parent: Pointer) -> Bool {
  parent.bounds.base <= @bounds.base
    and @bounds.top <= parent.bounds.top
    and (@permissions & ~parent.permissions) == 0
}

// Returns the address of the `size` bytes at `offset`, if the pointer may be used on them.
pub fn Pointer.authorize(self, permission: Permission, offset: Int, size: Int) -> Address
    fails Cause {
  claim succeeds
    == (@allows(permission)
      and size >= 0
      and @bounds.base <= @address + offset
      and @address + offset + size <= @bounds.top)
  claim if succeeds { result == @address + offset }

  if not @allows(permission) { fail :missing_permission(permission) }
  @span(offset, size).base
}

fn Pointer.span(self, offset: Int, size: Int) -> Bounds fails Cause {
  address = @address_at(offset)
  if not @bounds.covers(address, size) {
    fail :out_of_bounds(Overreach { address, size, bounds: @bounds })
  }

  Bounds { base: address, top: address + size }
}

// The processor adds in 64 bits. A sum that wraps is negative, so it's outside every range.
fn Pointer.address_at(self, offset: Int) -> Int { offset +% @address }

// Moves the address. It may leave the bounds, as long as they can still be recovered from it.
pub fn Pointer.offset_by(self, offset: Int) -> Pointer fails Cause {
  claim if succeeds { result.is_within(self) and result.bounds == @bounds }
  claim if succeeds { result.address == @address + offset }

  address = @address_at(offset)
  if not @bounds.window_has(address) { fail :unrepresentable_address(address) }
  Pointer { ..self, address }
}

// Narrows the bounds to `length` bytes from the address, rounded out to a representable range.
pub fn Pointer.narrowed(self, length: Int) -> Pointer fails Cause {
  claim succeeds == @can_narrow_to(length)
  claim if succeeds { result.is_within(self) and result.address == @address }
  claim if succeeds {
    result.bounds.base <= @address and @address + length <= result.bounds.top
  }

  request = @span(0, length)
  proof bounds.rounding_stays_inside(@bounds, request)
  Pointer { ..self, bounds: request.rounded_out() }
}

// Narrows the bounds to exactly `length` bytes from the address.
pub fn Pointer.narrowed_exactly(self, length: Int) -> Pointer fails Cause {
  claim succeeds
    == (@can_narrow_to(length)
      and Bounds { base: @address, top: @address + length }.is_representable())
  claim if succeeds { result.is_within(self) and result.address == @address }
  claim if succeeds {
    result.bounds.base == @address and result.bounds.top == @address + length
  }

  request = @span(0, length)
  if not request.is_representable() { fail :inexact_bounds(request) }
  Pointer { ..self, bounds: request }
}

pub spec fn Pointer.can_narrow_to(self, length: Int) -> Bool {
  @bounds.base <= @address <= @address + length <= @bounds.top
}

// Drops each permission that isn't in `keep`.
pub fn Pointer.restricted(self, keep: Permissions) -> Pointer {
  claim result.is_within(self)

  Pointer { ..self, permissions: @permissions & keep }
}

// In memory, a pointer is 64 bits: the address in bits 0 to 31, the bounds in 32 to 51, and the
// permissions in 52 to 55.
pub fn Pointer.bits(self) -> u64 {
  u64(@address) | (u64(@bounds.compress()) << 32) | (u64(@permissions) << 52)
}

// This would forge a pointer from any number, so it's only for the bits of a tagged slot.
internal fn Pointer.from_bits(bits: u64) -> Pointer? {
  address = try Address.of(bits & 0xffff_ffff)
  range = try decompress(Int((bits >> 32) & 0xf_ffff), address)
  Pointer { address, bounds: range, permissions: u8((bits >> 52) & 0xf) }
}

internal proof fn bits_read_back(pointer: Pointer) {
  claim Pointer.from_bits(pointer.bits()) == pointer

  bounds.compression_is_lossless(pointer.bounds, pointer.address)
}
