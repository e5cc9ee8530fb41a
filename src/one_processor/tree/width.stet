// The sizes of number that the ready queue's tree can be built from. Narrow ones fit more into each
// vector and each cache line, so a workload gets the narrowest that hold its values.

pub trait Width: Ordered + Plain + Equal {
  largest() -> Self
  from_int(number: Int) -> Self
  int(self) -> Int
}

pub u16 is Width {
  fn largest() -> u16 { u16.max_value() }
  fn from_int(number: Int) -> u16 { u16(number) }
  fn int(self) -> Int { self }
}

pub u32 is Width {
  fn largest() -> u32 { u32.max_value() }
  fn from_int(number: Int) -> u32 { u32(number) }
  fn int(self) -> Int { self }
}

pub Int is Width {
  fn largest() -> Int { Int.max_value() }
  fn from_int(number: Int) -> Int { number }
  fn int(self) -> Int { self }
}
