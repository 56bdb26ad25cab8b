// Puts the steps together, to give an answer for each task.
part pileup

import ./chain { Chain, Frame }
import ./checked { CheckedBounds, bound_at, run_fits }
import ./interrupts { Handler }
import ./isa { Address, Image, interrupt_entry_size }
import ./machine
import ./program { Function, FunctionId }
import ./setup { Interrupt, Setup }

// An unknown answer has a series of calls, from the task or a handler, to a function with a
// problem.
pub type Answer = bounded(Chain) | unknown(List<FunctionId>)

// Every task has the same interrupts on top of it, so `pileup` is worked out once.
pub type Analysis {
  pub readonly checked: CheckedBounds,
  pub readonly sources: ProofOnly<List<Interrupt>>,
  pileup: Answer,
}
  claim is_pileup(@checked, @sources, @pileup)

pub spec fn are_all_known(checked: CheckedBounds, sources: [Interrupt]) -> Bool {
  every source in sources { bound_at(checked, source.handler) is not none }
}

// What these handlers take if they're all at their bounds at once.
pub spec fn weight(checked: CheckedBounds, stack: [Interrupt]) -> Int {
  stack.sum(it => 20 + (bound_at(checked, it.handler) else 0))
}

pub spec data Nesting { stack: [Interrupt] }

// Some handlers that can nest weigh just this much, and none weigh more.
pub spec fn is_heaviest(checked: CheckedBounds, sources: [Interrupt], bytes: Int) -> Bool {
  opaque
  (any it: Nesting {
    machine.can_nest(sources, it.stack) and weight(checked, it.stack) == bytes
  })
    and every it: Nesting {
      if machine.can_nest(sources, it.stack) { weight(checked, it.stack) <= bytes }
    }
}

spec fn is_pileup(checked: CheckedBounds, sources: [Interrupt], pileup: Answer) -> Bool {
  match pileup {
    :bounded(chain) =>
      are_all_known(checked, sources) and is_heaviest(checked, sources, chain.bytes)
    :unknown(_) => not are_all_known(checked, sources)
  }
}

pub fn analyze(image: Image, setup: Setup) -> Analysis {
  claim if succeeds {
    result.checked.image == image and identical(result.checked.hints, setup.hints)
  }

  claim if succeeds { result.sources == setup.interrupts }

  entries = setup.tasks + setup.interrupts.map(it => it.handler)
  checked = CheckedBounds(image, entries, setup.hints)
  pileup = pile_up(checked, setup.interrupts)
  Analysis { checked, sources: proof_only(setup.interrupts), pileup }
}

pub fn Analysis.functions(self) -> [Function] { @checked.bounds.functions }

// Nothing is analyzed again for a task, so this takes time in proportion to what's printed.
pub fn Analysis.answer(self, task: Address) -> Answer {
  // With this many bytes the task never overflows, and neither it nor a handler can go wrong.
  claim if result is :bounded(chain) {
    machine.is_enough(@checked.image, @checked.hints, @sources, task, chain.bytes)
  }

  // It's unknown exactly when the task or one of the handlers is.
  claim (result is :bounded(_))
    == (bound_at(@checked, task) is not none and are_all_known(@checked, @sources))

  // The number is the task's own bound and the heaviest nesting of handlers, and nothing else.
  claim if result is :bounded(chain) {
    bound_at(@checked, task) is some(own) and is_heaviest(@checked, @sources, chain.bytes - own)
  }

  bounds = @checked.bounds
  id = @checked.id_of(task)
  if bounds.of(id) is none { return :unknown(bounds.path_to_problem(id)) }
  :bounded(handler_frames) = @pileup else return @pileup

  var frames = Chain()
  bounds.add_frames(id, edit frames)
  spec own_bytes = frames.bytes
  for at, frame in handler_frames.frames {
    invariant frames.bytes == own_bytes + handler_frames.frames[..at].sum(it => it.size * it.times)

    frames.push(frame)
  }

  proof sum_is_enough(@checked, @sources, task, own_bytes, handler_frames.bytes)
  :bounded(frames)
}

fn pile_up(checked: CheckedBounds, sources: [Interrupt]) -> Answer {
  claim is_pileup(checked, sources, result)

  bounds = checked.bounds
  var handlers = List<Handler>()
  for at, source in sources {
    invariant are_handlers_of(checked, sources[..at], handlers)

    function = checked.id_of(source.handler)
    bytes = bounds.of(function) else return :unknown(bounds.path_to_problem(function))
    handlers.push(Handler { function, priority: source.priority, bytes })
  }

  var frames = Chain()
  chosen = interrupts.worst_pileup(handlers)
  for at, handler in chosen {
    invariant frames.bytes == interrupts.stack_bytes(chosen[..at])

    frames.push(Frame {
      size: interrupt_entry_size,
      use: :entering_handler(handler.function, handler.priority),
    })

    bounds.add_frames(handler.function, edit frames)
  }

  proof chosen_are_heaviest(checked, sources, handlers, chosen)
  :bounded(frames)
}
