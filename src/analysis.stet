// Puts the steps together, to give an answer for each stack.
part pileup

import ./chain { ByteCount, Chain, Frame }
import ./checked { CheckedBounds, bound_at, run_fits }
import ./interrupts { Handler }
import ./isa { Address, Image, Level, Priority, interrupt_entry_size, task_level }
import ./machine { Layer, Place }
import ./program { Function, FunctionId }
import ./setup { Interrupt, Setup, Stack }

// An unknown answer has a series of calls, from the task or a handler, to a function with a
// problem.
pub type Answer = bounded(Chain) | unknown(List<FunctionId>)

pub fn Answer.bound(self) -> ByteCount? {
  if self is :bounded(frames) { frames.bytes } else { none }
}

// The worst pileup of handlers. Every task has the same share of it, so that's worked out once.
type Pileup = bounded(handlers: List<Handler>, on_tasks: Chain) | unknown(List<FunctionId>)

pub type Analysis {
  pub readonly checked: CheckedBounds,
  pub readonly sources: ProofOnly<List<Interrupt>>,
  pub readonly starts: List<Priority>,  // of the interrupt stacks
  pileup: Pileup,
}
  claim is_pileup(@checked, @sources, @starts, @pileup)

pub spec fn are_all_known(checked: CheckedBounds, sources: [Interrupt]) -> Bool {
  every source in sources { bound_at(checked, source.handler) is not none }
}

// What these handlers put on one stack if they're all at their bounds at once.
pub spec fn weight(checked: CheckedBounds, place: Place, stack: [Interrupt]) -> Int {
  machine.bytes_on(place, stack.map(it => at_its_bound(checked, it)))
}

pub spec fn at_its_bound(checked: CheckedBounds, source: Interrupt) -> Layer {
  Layer { priority: source.priority, bytes: bound_at(checked, source.handler) else 0 }
}

pub spec data Nesting { stack: [Interrupt] }

// Some handlers that can nest put just this much on a stack, and none put more.
pub spec fn is_heaviest(
  checked: CheckedBounds,
  sources: [Interrupt],
  place: Place,
  bytes: Int,
) -> Bool {
  opaque
  (any it: Nesting {
    machine.can_nest(sources, it.stack) and weight(checked, place, it.stack) == bytes
  })
    and every it: Nesting {
      if machine.can_nest(sources, it.stack) { weight(checked, place, it.stack) <= bytes }
    }
}

spec fn is_pileup(
  checked: CheckedBounds,
  sources: [Interrupt],
  starts: [Priority],
  pileup: Pileup,
) -> Bool {
  match pileup {
    :bounded(handlers, on_tasks) => are_all_known(checked, sources)
      and are_worst(checked, sources, handlers)
      and is_heaviest(checked, sources, Place { starts, from: 0 }, on_tasks.bytes)
    :unknown(_) => not are_all_known(checked, sources)
  }
}

pub fn analyze(image: Image, setup: Setup) -> Analysis {
  claim if succeeds {
    result.checked.image == image and identical(result.checked.hints, setup.hints)
  }

  claim if succeeds { result.sources == setup.interrupts }
  claim if succeeds { result.starts == setup.interrupt_stacks.keys() }

  entries = setup.tasks + setup.interrupts.map(it => it.handler)
  checked = CheckedBounds(image, entries, setup.hints)
  starts = setup.interrupt_stacks.keys()
  pileup = pile_up(checked, setup.interrupts, starts)
  Analysis { checked, sources: proof_only(setup.interrupts), starts, pileup }
}

pub fn Analysis.functions(self) -> [Function] { @checked.bounds.functions }

// Nothing is analyzed again for a stack, so this takes time in proportion to what's printed.
pub fn Analysis.answer(self, stack: Stack) -> Answer {
  // With this many bytes the stack never overflows, and neither its task nor a handler can go
  // wrong.
  claim if result is :bounded(chain) {
    machine.is_enough(@checked.image, @checked.hints, @sources, @starts, stack, chain.bytes)
  }

  // It's unknown exactly when its own task or any of the handlers is.
  claim (result is :bounded(_))
    == (are_all_known(@checked, @sources)
      and if stack is :of_task(task) { bound_at(@checked, task) is not none })

  // The number is its own task's bound and the most that handlers can put there, and nothing else.
  claim if result is :bounded(chain) { is_total(@checked, @sources, @starts, stack, chain.bytes) }

  answer = match stack {
    :of_task(task) => @task_answer(task)
    :from_priority(start) => @interrupt_stack_answer(start)
  }

  if answer is :bounded(frames) {
    proof sum_is_enough(@checked, @sources, @starts, stack, frames.bytes)
  }

  answer
}

// The number in a stack's answer. It doesn't list a task's frames, which may be millions.
pub fn Analysis.bound(self, stack: Stack) -> ByteCount? {
  claim if result is some(bytes) {
    machine.is_enough(@checked.image, @checked.hints, @sources, @starts, stack, bytes)
      and is_total(@checked, @sources, @starts, stack, bytes)
  }

  claim (result is not none)
    == (are_all_known(@checked, @sources)
      and if stack is :of_task(task) { bound_at(@checked, task) is not none })

  :of_task(entry) = stack else return @answer(stack).bound()
  :bounded(_, on_tasks) = @pileup else return none
  own = try @checked.bounds.of(@checked.id_of(entry))
  total = own + on_tasks.bytes
  proof sum_is_enough(@checked, @sources, @starts, stack, total)
  total
}

pub spec fn is_total(
  checked: CheckedBounds,
  sources: [Interrupt],
  starts: [Priority],
  stack: Stack,
  bytes: Int,
) -> Bool {
  match stack {
    :of_task(task) => bound_at(checked, task) is some(own)
      and is_heaviest(checked, sources, Place { starts, from: 0 }, bytes - own)
    :from_priority(from) => is_heaviest(checked, sources, Place { starts, from }, bytes)
  }
}

fn Analysis.task_answer(self, task: Address) -> Answer {
  claim (result is :bounded(_))
    == (bound_at(@checked, task) is not none and are_all_known(@checked, @sources))
  claim if result is :bounded(chain) {
    is_total(@checked, @sources, @starts, :of_task(task), chain.bytes)
  }

  bounds = @checked.bounds
  id = @checked.id_of(task)
  if bounds.of(id) is none { return :unknown(bounds.path_to_problem(id)) }
  handler_frames = match @pileup {
    :bounded(_, on_tasks) => on_tasks.frames[..]
    :unknown(path) => return :unknown(path)
  }

  var frames = Chain()
  bounds.add_frames(id, edit frames)
  for frame in handler_frames { frames.push(frame) }

  :bounded(frames)
}

fn Analysis.interrupt_stack_answer(self, start: Priority) -> Answer {
  match @pileup {
    :bounded(handlers, _) => {
      proof chosen_are_heaviest(
        @checked,
        @sources,
        Place { starts: @starts, from: start },
        handlers,
      )
      :bounded(share_of_pileup(@checked, handlers, @starts, start))
    }
    :unknown(path) => :unknown(path)
  }
}

fn pile_up(checked: CheckedBounds, sources: [Interrupt], starts: [Priority]) -> Pileup {
  claim is_pileup(checked, sources, starts, result)

  bounds = checked.bounds
  var handlers = List<Handler>()
  for at, source in sources {
    invariant are_handlers_of(checked, sources[..at], handlers)

    function = checked.id_of(source.handler)
    bytes = bounds.of(function) else return :unknown(bounds.path_to_problem(function))
    handlers.push(Handler { function, priority: source.priority, bytes })
  }

  chosen = interrupts.worst_pileup(handlers)
  proof chosen_are_heaviest(checked, sources, Place { starts, from: 0 }, chosen)
  on_tasks = share_of_pileup(checked, chosen, starts, task_level)
  :bounded(chosen, on_tasks)
}

// The frames that these nested handlers put on the stack that starts at `from`.
fn share_of_pileup(
  checked: CheckedBounds,
  handlers: [Handler],
  starts: [Priority],
  from: Level,
) -> Chain {
  proved require every handler in handlers { has_its_bound(checked, handler) }
  spec place = Place { starts, from }
  claim result.bytes == machine.bytes_on(place, interrupts.layers_of(handlers))

  // An interrupt's own bytes go on the stack that was in use when it came.
  var frames = Chain(), was_in_use = interrupts.runs_on(starts, from, task_level)
  spec layers = interrupts.layers_of(handlers)
  for at, handler in handlers {
    // The frames so far are what the processor would have put on this stack.
    invariant frames.bytes == machine.bytes_on(place, layers[..at])
    invariant was_in_use == machine.runs_on(place, machine.top_priority(layers[..at]))

    runs_here = interrupts.runs_on(starts, from, handler.priority)
    if runs_here {
      frames.push(Frame {
        size: if was_in_use { interrupt_entry_size } else { 0 },
        use: :entering_handler(handler.function, handler.priority),
      })

      checked.bounds.add_frames(handler.function, edit frames)
    } else if was_in_use {
      frames.push(Frame { size: interrupt_entry_size, use: :leaving_stack })
    }

    was_in_use = runs_here
  }

  frames
}
