import ./pointer { Pointer, Right }

// What a register or a slot of memory holds. The case is the hidden tag.
pub type Value = number(Int) | pointer(Pointer)

// What arithmetic sees, which for a pointer is its address.
pub fn Value.as_number(self) -> Int {
  match self {
    :number(number) => number
    :pointer(genuine) => genuine.address
  }
}

internal spec fn Value.lacks(self, right: Right) -> Bool {
  not (self is :pointer(genuine) and genuine.grants(right))
}

internal spec fn Value.lies_in(self, start: Int, end: Int) -> Bool {
  self is :pointer(genuine) and genuine.lies_in(start, end)
}
