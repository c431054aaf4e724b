// A helper for tests that need large pointers, but not the memory behind them.
import ./bounds { Bounds, max_address }
import ./pointer { Permission, Pointer }

// Loads and stores everywhere, like a pointer that the host took from the largest machine.
pub fn whole_address_space() -> Pointer {
  Pointer.root(Bounds { base: 0, top: max_address }, Permission.load.mask | Permission.store.mask)
}
