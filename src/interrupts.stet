// Finds the worst pileup of interrupt handlers.
//
// A handler can interrupt a task, or a handler of a lower priority, at any instruction. So the
// stack can hold one handler of each priority, each at its own worst.
import ./chain { ByteCount }
import ./isa { Priority, max_priority }
import ./program { FunctionId }

// `bytes` is the bound of its function.
pub data Handler { function: FunctionId, priority: Priority, bytes: ByteCount }

// Returns the heaviest handler of each priority, lowest priority first.
pub fn worst_pileup(handlers: [Handler]) -> List<Handler> {
  var pileup = List<Handler>()
  for priority in 1..max_priority + 1 {
    rivals = handlers.filter(handler => handler.priority == priority)
    if rivals.max_by(handler => handler.bytes) is some(heaviest) { pileup.push(heaviest) }
  }

  pileup
}
