// The range that a pointer may reach, and how it's squeezed into 20 bits.
//
// Both ends of a range lie on multiples of its *granule*, the smallest power of two that makes the
// range fewer than 128 granules long. The 20 bits hold:
// - the length, as an 11-bit floating-point number whose exponent gives the granule
// - the low 9 bits of the base, counted in granules.
//
// The rest of the base is recovered from the pointer's address. That works while the address stays
// in a *window* of 512 granules, which starts 128 granules below the base.

// The longest range that compresses exactly, and whose end is still a 32-bit address: 4,064 MiB.
pub const max_address = 127 << 25

const length_precision = 7
const fraction_bits = length_precision - 1  // The exponent implies the leading bit.
const base_bits = 9
const window_granules = 1 << base_bits
const granules_below_base = 128

pub type Address = Int where 0 <= it <= max_address
pub type Length = Int where 0 <= it <= max_address
pub type CompressedBounds = Int where 0 <= it < 1 << 20

// A granule is 2 to this power.
type Exponent = Int where 0 <= it <= 25

// The bytes from base up to top, but not top itself.
pub data Bounds { base: Address, top: Address } where base <= top

pub Bounds is Shown {
  fn text(self) -> Text { "0x{@base.hex(1)}..0x{@top.hex(1)}" }
}

pub fn Bounds.length(self) -> Length { @top - @base }

// Whether all the `size` bytes that start at `address` are in range.
pub fn Bounds.covers(self, address: Int, size: Int) -> Bool {
  size >= 0 and @base <= address <= @top - size
}

pub fn Bounds.contains(self, other: Bounds) -> Bool { @base <= other.base and other.top <= @top }

fn exponent_for(length: Length) -> Exponent {
  claim length < 128 << result
  claim result == 0 or length >= 64 << result

  u64(length >> length_precision).bit_width()
}

// Whether the range compresses exactly.
pub fn Bounds.is_representable(self) -> Bool {
  claim result == any exponent in 0..26 { @is_aligned(exponent) and @length() < 128 << exponent }

  @is_aligned(exponent_for(@length()))
}

fn Bounds.is_aligned(self, exponent: Exponent) -> Bool {
  mask = (1 << exponent) - 1
  (@base & mask) == 0 and (@top & mask) == 0
}

// The smallest representable range that contains this one.
pub fn Bounds.rounded_out(self) -> Bounds {
  claim result.contains(self) and result.is_representable()
  claim if @is_representable() { result == self }
  claim 31 * (result.length() - @length()) <= @length()

  // Aligning can stretch a range to 128 granules, and then it needs the next granule up.
  exponent = exponent_for(@length())
  stretched = @aligned(exponent)
  if stretched.length() < 128 << exponent { stretched } else { @aligned(exponent + 1) }
}

fn Bounds.aligned(self, exponent: Exponent) -> Bounds {
  claim result.contains(self) and result.is_aligned(exponent)
  claim if @is_aligned(exponent) { result == self }
  claim result.length() < @length() + (2 << exponent)

  mask = (1 << exponent) - 1
  Bounds { base: @base & ~mask, top: (@top + mask) & ~mask }
}

// A parent's granule is at least as coarse as its child's, so its ends are on the child's grid.
pub proof fn rounding_stays_inside(parent: Bounds, request: Bounds) {
  require parent.is_representable(), parent.contains(request)
  claim parent.contains(request.rounded_out())

  exponent = exponent_for(request.length())
  aligning_stays_inside(parent, request, exponent)
  if exponent < exponent_for(parent.length()) {
    aligning_stays_inside(parent, request, exponent + 1)
  }
}

proof fn aligning_stays_inside(parent: Bounds, request: Bounds, exponent: Exponent) {
  require parent.is_representable(), parent.contains(request)
  require exponent <= exponent_for(parent.length())
  claim parent.contains(request.aligned(exponent))

  prove parent.is_aligned(exponent)
}

// Whether a pointer with these bounds can hold this address, and still be decompressed.
pub fn Bounds.window_has(self, address: Int) -> Bool {
  claim if result { 0 <= address <= max_address }
  claim if 0 <= address <= max_address and @base - @length() <= address <= @top + @length() {
    result
  }

  exponent = exponent_for(@length())
  start = @base - (granules_below_base << exponent)
  0 <= address <= max_address and start <= address < start + (window_granules << exponent)
}

internal fn Bounds.compress(self) -> CompressedBounds {
  exponent = exponent_for(@length())
  length_code = (exponent << fraction_bits) + (@length() >> exponent)
  (length_code << base_bits) | ((@base >> exponent) & (window_granules - 1))
}

// Returns none if the range would leave the address space, as no genuine pointer's does.
internal fn decompress(compressed: CompressedBounds, address: Address) -> Bounds? {
  claim if result is some(range) { range.is_representable() and range.window_has(address) } by {
    cases compressed >> 15
  }

  length_code = compressed >> base_bits
  exponent = max(length_code >> fraction_bits, 1) - 1
  length = (length_code - (exponent << fraction_bits)) << exponent

  position = address >> exponent
  into_window = (position - compressed + granules_below_base) & (window_granules - 1)
  base = (position - into_window + granules_below_base) << exponent
  Bounds { base: try Address.of(base), top: try Address.of(base + length) }
}

internal proof fn compression_is_lossless(bounds: Bounds, address: Address) {
  require bounds.is_representable(), bounds.window_has(address)
  claim decompress(bounds.compress(), address) == bounds
}

// The shortest representable length that's at least this long. An object that's padded to it, and
// placed at a multiple of `alignment_for`, gets exact bounds.
pub fn padded_length(length: Length) -> Length { Bounds { base: 0, top: length }.rounded_out().top }

pub fn alignment_for(length: Length) -> Int { 1 << exponent_for(padded_length(length)) }

pub proof fn padded_object_is_exact(length: Length, object: Bounds) {
  require object.base % alignment_for(length) == 0, object.length() == padded_length(length)
  claim object.is_representable() by { cases exponent_for(object.length()) }
}
