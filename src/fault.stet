// Why the processor refuses to do something.
import ./bounds { Bounds }
import ./pointer { Permission }

// An attempt to reach `size` bytes at `address`, through a pointer that's limited to `bounds`.
pub data Overreach { address: Int, size: Int, bounds: Bounds }

pub type Cause =
  | not_a_pointer
  | out_of_bounds(Overreach)
  | missing_permission(Permission)
  | inexact_bounds(Bounds)
  | unrepresentable_address(Int)
  | sealed
  | not_sealed
  | different_seals
  | executable_object
  | revoking_whole_bounds
  | revoking_a_key  // Or a pointer with no permissions. Only the host can cause this.
  | misaligned(Int)
  | no_such_memory(Int)  // Only a pointer that the host took from a larger machine can cause this.
  | illegal_instruction(u64)
  | division_by_zero

pub Cause is Shown {
  fn text(self) -> Text {
    match self {
      :not_a_pointer => "not a genuine pointer"
      :out_of_bounds(Overreach { address, size, bounds }) =>
        "out of bounds: {size.with_noun("byte", "bytes")} at {hex(address)}, outside {bounds}"
      :missing_permission(permission) => "the pointer has no permission to {permission.name}"
      :inexact_bounds(bounds) => "the bounds {bounds} can't be represented exactly"
      :unrepresentable_address(address) => "{hex(address)} is too far from the pointer's bounds"
      :sealed => "the pointer is sealed"
      :not_sealed => "a protected call needs two sealed pointers"
      :different_seals => "the code and the object have different seals"
      :executable_object => "a protected call's object can't be executable"
      :revoking_whole_bounds => "a pointer can't revoke the whole of its own bounds"
      :revoking_a_key =>
        "the pointer has no permission to load, store or execute, so it can't revoke memory"
      :misaligned(address) => "{hex(address)} isn't a multiple of 8"
      :no_such_memory(address) => "the access at {hex(address)} goes past the end of memory"
      :illegal_instruction(word) => "0x{word.hex(16)} isn't an instruction"
      :division_by_zero => "division by zero"
    }
  }
}

// The instruction at `pc` trapped, and changed nothing.
pub data Fault { pc: Int, cause: Cause }

pub Fault is Shown {
  fn text(self) -> Text { "fault at {hex(@pc)}: {@cause}" }
}

fn hex(address: Int) -> Text { "0x{u64.wrap(address).hex(1)}" }
