// A slow, plain processor to compare the real one with. It shares only the types that describe a
// fault. It has no tag bits, never decompresses a pointer, and rounds bounds by searching.
import tether { Bounds, Cause, Overreach, Permission }

const address_limit = 4064 * 1024 * 1024

pub data Capability { address: Int, base: Int, top: Int, permissions: Int, seal: Int }
pub type Word = plain(Int) | genuine(Capability)

pub data Model {
  registers: List<Word>,
  bytes: List<u8>,
  stored: Map<Int, Capability>,  // The pointers in memory, by their addresses.
  pc: Capability,
  is_pc_revoked: Bool = false,
  steps: Int = 0,  // All that the program has used since it started, paid for or not.
}

fn Capability.granule(self) -> Int {
  var granule = 1
  while @top.ceil_div(granule) - @base / granule >= 128 { granule *= 2 }
  granule
}

fn Capability.bits(self) -> Int {
  granule = @granule()
  length_code = 64 * granule.trailing_zeros() + (@top - @base) / granule
  high = ((@seal * 16 + @permissions) * 2048 + length_code) * 512 + @base / granule % 512
  Int.wrap(i128(high) * 0x1_0000_0000 + @address)
}

fn Capability.unsealed(self) -> Capability fails Cause {
  if @seal != 0 { fail :sealed }
  self
}

fn Capability.reach(self, offset: Int, size: Int) -> Int fails Cause {
  address = i128(@address) + offset
  if size < 0 or address < @base or address + size > @top {
    bounds = Bounds { base: @base, top: @top }
    fail :out_of_bounds(Overreach { address: Int.wrap(address), size, bounds })
  }

  Int(address)
}

fn Capability.may(self, permission: Permission) -> Bool {
  (@permissions >> Int(permission)) % 2 == 1
}

fn Capability.access(self, permission: Permission, offset: Int, size: Int) -> Int fails Cause {
  if not @unsealed().may(permission) { fail :missing_permission(permission) }
  @reach(offset, size)
}

fn Capability.moved(self, offset: Int) -> Capability fails Cause {
  address = i128(@unsealed().address) + offset
  lowest = max(0, @base - 128 * @granule())
  highest = min(address_limit, @base + 384 * @granule() - 1)
  if address < lowest or address > highest { fail :unrepresentable_address(Int.wrap(address)) }
  Capability { ..self, address: Int(address) }
}

fn Capability.narrowed(self, length: Int, is_exact: Bool) -> Capability fails Cause {
  base = @unsealed().reach(0, length)
  asked = Capability { ..self, base, top: base + length }
  granule = asked.granule()
  given = Capability { ..self, base: base.round_down(granule), top: asked.top.round_up(granule) }
  if is_exact and given != asked { fail :inexact_bounds(Bounds { base, top: asked.top }) }
  given
}

fn aligned(address: Int) -> Int fails Cause {
  if address % 8 != 0 { fail :misaligned(address) }
  address
}

fn unsigned(number: Int) -> i128 { i128(u64.wrap(number)) }

fn arithmetic(code: u8, a: Int, b: Int) -> i128 fails Cause {
  if code is 0x13..=0x16 and b == 0 { fail :division_by_zero }
  power = i128(u64(2).pow(b.floor_mod(64)))
  match code {
    0x10 => i128(a) + b
    0x11 => i128(a) - b
    0x12 => i128(a) * b
    0x13 => i128(a) / b
    0x14 => unsigned(a) / unsigned(b)
    0x15 => i128(a) % b
    0x16 => unsigned(a) % unsigned(b)
    0x17 => i128(a & b)
    0x18 => i128(a | b)
    0x19 => i128(a ^ b)
    0x1a => i128(a) * power
    0x1b => unsigned(a) / power
    else => (if a < 0 { a - power + 1 } else { i128(a) }) / power
  }
}

fn is_taken(code: u8, a: Int, b: Int) -> Bool {
  [a == b, a != b, a < b, a >= b, unsigned(a) < unsigned(b), unsigned(a) >= unsigned(b)][code
    - 0x20]
}

pub fn Model.number(self, register: Int) -> Int {
  match @registers[register] {
    :plain(number) => number
    :genuine(capability) => capability.address
  }
}

fn Model.capability(self, register: Int) -> Capability fails Cause {
  :genuine(capability) = @registers[register] else fail :not_a_pointer
  capability
}

pub fn Model.write(edit self, at: Int, size: Int, number: Int) {
  for i in 0..size {
    @bytes[at + i] = u8.wrap(number >> (8 * i))
    _ = @stored.swap_remove((at + i).round_down(8))
  }
}

fn Model.number_at(self, at: Int, size: Int) -> Int {
  var number = 0
  for byte in reverse @bytes[at..at + size] { number = number *% 256 +% Int(byte) }
  number
}

pub fn Model.word_at(self, at: Int) -> Word {
  if @stored.get(at) is some(capability) { :genuine(capability) } else { :plain(@number_at(at, 8)) }
}

// Returns the result if the instruction halts. It works on a copy, so a fault changes nothing.
pub fn Model.step(edit self) -> Word? fails Cause {
  var next = copy self
  halted = next.execute()
  @steps += 1
  if halted is some(word) { return word }
  next.registers[0] = :plain(0)
  next.steps += 1
  self = next
  none
}

fn Capability.survives(self, base: Int, top: Int) -> Bool {
  @base < base or @top > top or @base == @top or @may(:seal)
}

pub fn Model.revoke(edit self, base: Int, top: Int) {
  for edit word in @registers {
    if word is :genuine(held) and not held.survives(base, top) { word = :plain(held.address) }
  }

  @stored.retain((_, held) => held.survives(base, top))
  if not @pc.survives(base, top) { @is_pc_revoked = true }
}

// A pointer comes along if all of it is in the block, and it lands where a pointer can be stored.
fn Model.copy_block(edit self, from: Int, to: Int, size: Int) {
  before = copy self
  for i in 0..size { @write(to + i, 1, before.bytes[from + i]) }
  for at, held in before.stored {
    landing = to + (at - from)
    if at >= from and at + 8 <= from + size and landing % 8 == 0 { @stored[landing] = held }
  }
}

fn Model.locate(self, register: Int, permission: Permission, offset: Int, size: Int) -> Int
    fails Cause {
  at = @capability(register).access(permission, offset, size)
  if at + size > @bytes.size { fail :no_such_memory(at) }
  at
}

fn Model.jump(edit self, target: Capability) fails Cause {
  _ = aligned(target.access(:execute, 0, 8))
  @pc = target
}

fn Model.execute(edit self) -> Word? fails Cause {
  if @is_pc_revoked { fail :not_a_pointer }
  here = @pc
  at = here.reach(0, 8)
  (code, x, y, z) = (@bytes[at], @bytes[at + 1], @bytes[at + 2], @bytes[at + 3])
  illegal = Cause.illegal_instruction(u64.wrap(@number_at(at, 8)))
  if x > 31 or y > 31 or z > 31 { fail illegal }

  n = @number(z) +% Int(i32.wrap(@number_at(at + 4, 4)))
  width = 1 << (code % 4)
  everything = Capability { address: 0, base: 0, top: address_limit, permissions: 0, seal: 0 }
  @pc.address += 8
  link = Word.genuine(@pc)

  match code {
    0x01 => return @registers[x]
    0x02 => @registers[x] = @registers[y]
    0x03 => @registers[x] = :plain(n)
    0x10..=0x1c => @registers[x] = :plain(Int.wrap(arithmetic(code, @number(y), n)))
    0x20..=0x25 => if is_taken(code, @number(x), @number(y)) {
      @pc.address = aligned(here.reach(n, 8))
    }
    0x26 | 0x28 => @pc.address = aligned(here.reach(n, 8))
    0x27 | 0x29 => @jump(@capability(y))
    0x2a => @registers[x] = :genuine(here.moved(n))
    0x2b => {
      (target, object) = (@capability(y), @capability(z))
      if target.seal == 0 or object.seal == 0 { fail :not_sealed }
      if target.seal != object.seal { fail :different_seals }
      if object.may(:execute) { fail :executable_object }
      @jump(Capability { ..target, seal: 0 })
      @registers[x] = link
      @registers[31] = :genuine(Capability { ..object, seal: 0 })
    }
    0x30..=0x33 => @registers[x] = :plain(@number_at(@locate(y, :load, n, width), width))
    0x34 => @registers[x] = @word_at(aligned(@locate(y, :load, n, 8)))
    0x38..=0x3b => @write(@locate(y, :store, n, width), width, @number(x))
    0x3c => {
      slot = aligned(@locate(y, :store, n, 8))
      @write(slot, 8, @number(x))
      if @registers[x] is :genuine(capability) {
        @write(slot, 8, capability.bits())
        @stored[slot] = capability
      }
    }
    0x3d => {
      from = @locate(y, :load, 0, n)
      @copy_block(from, @locate(x, :store, 0, n), n)
      @steps += n / 64
    }
    0x40 => @registers[x] = :genuine(@capability(y).moved(n))
    0x41 | 0x42 => @registers[x] = :genuine(@capability(y).narrowed(n, is_exact: code == 0x42))
    0x43 => {
      parent = @capability(y).unsealed()
      @registers[x] = :genuine(Capability { ..parent, permissions: parent.permissions & n })
    }
    0x44 => {
      (parent, key) = (@capability(y), @capability(z))
      @registers[x] = :genuine(Capability { ..parent.unsealed(), seal: key.access(:seal, 0, 1) })
    }
    0x45 => {
      authority = @capability(y)
      _ = authority.access(:store, 0, n)
      range = authority.narrowed(n, is_exact: true)
      if n == authority.top - authority.base { fail :revoking_whole_bounds }
      @revoke(range.base, range.top)
      @steps += @bytes.size / 64
    }
    0x50 => @registers[x] = :plain(if @registers[y] is :plain(_) { 0 } else { 1 })
    0x51 => @registers[x] = :plain(@capability(y).base)
    0x52 => @registers[x] = :plain(@capability(y).top - @capability(y).base)
    0x53 => @registers[x] = :plain(@capability(y).permissions)
    0x54 => @registers[x] = :plain(@capability(y).seal)
    0x58 => @registers[x] = :plain(everything.narrowed(n, is_exact: false).top)
    0x59 => @registers[x] = :plain(everything.narrowed(n, is_exact: false).granule())
    else => fail illegal
  }

  if code is 0x28 | 0x29 { @registers[x] = link }
  none
}
