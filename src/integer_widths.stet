// Lets one text of a hot loop work on numbers of several widths. The narrower they are, the more of
// them fit in a vector or in the cache.
import sorted/numbers

pub trait Whole: Number {
  of(number: Int) -> Self
  int(self) -> Int
  flipped(self) -> Self  // with its lowest bit flipped
}

// A type for heights, which are measured from the lowest nearby.
pub trait Lane: Whole {
  type Key: SortKey  // twice as wide
  most() -> Self
  wrapping_plus(self, other: Self) -> Self
  wrapping_minus(self, other: Self) -> Self
  wrapping_times(self, other: Self) -> Self
  high_times(self, other: Self) -> Self  // the upper half of the product
}

pub trait SortKey: Whole {
  sort(edit keys: [Self])
  spec exact(self) -> Int  // for claims, since `int` can overflow
}

u16 is Whole, Lane {
  Key = u32
  fn of(number: Int) -> u16 { u16(number) }
  fn flipped(self) -> u16 { self ^ 1 }
  fn int(self) -> Int { self }
  fn most() -> u16 { u16.max_value() }
  fn wrapping_plus(self, other: u16) -> u16 { self +% other }
  fn wrapping_minus(self, other: u16) -> u16 { self -% other }
  fn wrapping_times(self, other: u16) -> u16 { self *% other }
  fn high_times(self, other: u16) -> u16 { u16((u32(self) * other) >> 16) }
}

u32 is Whole, Lane, SortKey {
  Key = u64
  fn of(number: Int) -> u32 { u32(number) }
  fn flipped(self) -> u32 { self ^ 1 }
  fn int(self) -> Int { self }
  fn most() -> u32 { u32.max_value() }
  fn wrapping_plus(self, other: u32) -> u32 { self +% other }
  fn wrapping_minus(self, other: u32) -> u32 { self -% other }
  fn wrapping_times(self, other: u32) -> u32 { self *% other }
  fn high_times(self, other: u32) -> u32 { u32((u64(self) * other) >> 32) }
  fn sort(edit keys: [u32]) { numbers.sort_u32s(edit keys) }
  spec fn exact(self) -> Int { self }
}

u64 is Whole, SortKey {
  fn of(number: Int) -> u64 { u64(number) }
  fn flipped(self) -> u64 { self ^ 1 }
  fn int(self) -> Int { Int(self) }
  fn sort(edit keys: [u64]) { numbers.sort_u64s(edit keys) }
  spec fn exact(self) -> Int { self }
}
