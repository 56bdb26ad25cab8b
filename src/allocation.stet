// Compares the size that a stack was given with what it needs.
import ./chain { ByteCount }
import ./program { StatedBytes }
import ./setup { Stack }

// `bound` is none if it's unknown.
pub data Allocation { stack: Stack, given: StatedBytes, bound: ByteCount? }

pub fn Allocation.is_short(self) -> Bool { @bound is some(bytes) and bytes > @given }
