// A list of stack frames and their total, which is what gets printed.
import ./isa { Priority }
import ./program { Call, FunctionId }

// Sizes and limits from the input multiply, so a total may not fit in an Int.
pub type ByteCount = i128

// A recursion has the same frame on the stack many times.
pub data Frame { size: Size, times: Size = 1, use: Use }

pub fn Frame.bytes(self) -> ByteCount { ByteCount(@size) * @times }

pub type Use =
  | calling(FunctionId, Call)
  | at_peak(FunctionId)
  | entering_handler(FunctionId, Priority)
  | leaving_stack
  | warning_of_limits(FunctionId)  // takes no bytes, and comes before a recursion's frames

// The outermost frame is first.
pub type Chain { pub readonly frames: List<Frame> = [], pub readonly bytes: ByteCount = 0 }
  // The frames add up exactly to the total.
  claim @bytes == @frames.sum(frame => frame.size * frame.times)

pub fn Chain.new() -> Chain { Chain {} }

pub fn Chain.push(edit self, frame: Frame) {
  @frames.push(frame)
  @bytes += frame.bytes()
}
