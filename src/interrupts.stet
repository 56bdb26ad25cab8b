// Finds the worst pileup of interrupt handlers.
//
// A handler can interrupt a task, or a handler of a lower priority, at any instruction. So the
// stack can hold one handler of each priority, each at its own worst.
import ./chain { ByteCount }
import ./isa { Priority, interrupt_entry_size, max_priority }
import ./program { FunctionId }

// `bytes` is the bound of its function.
pub data Handler { function: FunctionId, priority: Priority, bytes: ByteCount }

// Returns the heaviest handler of each priority, lowest priority first.
pub fn worst_pileup(handlers: [Handler]) -> List<Handler> {
  // It could really happen.
  claim can_nest(result) and every chosen in result { handlers.has(chosen) }
  claim outweighs(result, handlers)

  var pileup = List<Handler>()
  for priority in 1..max_priority + 1 {
    invariant every chosen in pileup { chosen.priority < priority and handlers.has(chosen) }
    invariant every handler in handlers {
      if handler.priority < priority { has_match(pileup, handler) }
    }

    rivals = handlers.filter(handler => handler.priority == priority)
    if rivals.max_by(handler => handler.bytes) is some(heaviest) { pileup.push(heaviest) }
  }

  pileup
}

// Whether each can interrupt those before it.
pub spec fn can_nest(stack: [Handler]) -> Bool {
  every i in 0..stack.size {
    every j in i + 1..stack.size { stack[i].priority < stack[j].priority }
  }
}

pub spec fn stack_bytes(stack: [Handler]) -> Int {
  stack.sum(it => interrupt_entry_size + it.bytes)
}

spec fn has_match(pileup: [Handler], handler: Handler) -> Bool {
  any chosen in pileup {
    chosen.priority == handler.priority and chosen.bytes >= handler.bytes
  }
}

pub spec fn outweighs(pileup: [Handler], handlers: [Handler]) -> Bool {
  every handler in handlers { has_match(pileup, handler) }
}

// In whatever order interrupts come, their handlers use no more than the worst pileup does.
pub proof fn no_nesting_is_worse(handlers: [Handler], stack: [Handler]) {
  require every handler in handlers { handler.bytes >= 0 }
  require can_nest(stack), every handler in stack { handlers.has(handler) }
  claim stack_bytes(stack) <= stack_bytes(worst_pileup(handlers))

  outweighs_in_total(worst_pileup(handlers), stack)
}

// Each handler on the stack is paired off with its own match in the pileup.
pub proof fn outweighs_in_total(pileup: [Handler], stack: [Handler]) {
  require can_nest(stack), outweighs(pileup, stack), every chosen in pileup { chosen.bytes >= 0 }
  claim stack_bytes(stack) <= stack_bytes(pileup)
  decreases stack.size

  if stack.size > 0 {
    at = pileup.find_where(it => it.priority == stack[0].priority and it.bytes >= stack[0].bytes)
      else 0
    others = pileup.without(at)

    outweighs_in_total(others, stack[1..])
  }
}
