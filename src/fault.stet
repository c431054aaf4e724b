// Why the processor refuses to do something.
import ./bounds { Bounds }
import ./pointer { Permission }

// An attempt to reach `size` bytes at `address`, through a pointer that's limited to `bounds`.
pub data Overreach { address: Int, size: Int, bounds: Bounds }

pub type Cause =
  | not_a_pointer
  | out_of_bounds(Overreach)
  | missing_permission(Permission)
  | inexact_bounds(Bounds)
  | unrepresentable_address(Int)

pub Cause is Shown {
  fn text(self) -> Text {
    match self {
      :not_a_pointer => "not a genuine pointer"
      :out_of_bounds(Overreach { address, size, bounds }) =>
        "out of bounds: {size.with_noun("byte", "bytes")} at {hex(address)}, outside {bounds}"
      :missing_permission(permission) => "the pointer has no permission to {permission.name}"
      :inexact_bounds(bounds) => "the bounds {bounds} can't be represented exactly"
      :unrepresentable_address(address) => "{hex(address)} is too far from the pointer's bounds"
    }
  }
}

fn hex(address: Int) -> Text { "0x{u64.wrap(address).hex(1)}" }
