// The heaviest way on from a function, among those that have been considered.
import ./chain { ByteCount }
import ./program { Call }

// `call` is the one that it starts with, if any.
pub data Route { bytes: ByteCount = 0, call: Call? = none }

// Takes the call if it's heavier, given the bytes that come after it.
pub fn Route.consider(edit self, call: Call, bytes_after: ByteCount) {
  bytes = call.held + bytes_after

  // A round of tail calls weighs nothing, but it's still the way to the next limited function.
  is_first_way = @call is none and @bytes == 0
  if bytes > @bytes or is_first_way { self = Route { bytes, call } }
}
