// Compares the size that a stack was given with what it needs.
import ./chain { ByteCount }
import ./program { StatedBytes }
import ./setup { Stack }

// `bound` is none if it's unknown.
pub data Allocation { stack: Stack, given: StatedBytes, bound: ByteCount? }

// How many bytes it's short by. That's none if it's enough, or unknown.
pub fn Allocation.shortfall(self) -> ByteCount? {
  if @bound is some(bytes) and bytes > @given { bytes - @given } else { none }
}
