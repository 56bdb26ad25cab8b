// Finds the worst pileup of interrupt handlers, and each stack's share of it.
//
// A handler can interrupt a task, or a handler of a lower priority, at any instruction. So one
// handler of each priority can be in progress, each at its own worst. However the priorities are
// divided among stacks, that same pileup is the worst for each of them.
part nesting

import ./chain { ByteCount, Chain, Frame }
import ./checked { CheckedBounds, bound_at }
import ./isa { Level, Priority, interrupt_entry_size, max_priority, task_level }
import ./machine { Layer, Place }
import ./program { FunctionId }
import ./setup { Interrupt, Stack }

// `bytes` is the bound of its function.
pub data Handler { function: FunctionId, priority: Priority, bytes: ByteCount }

// The worst pileup of handlers. Every task has the same share of it, so that's worked out once.
pub type Pileup = bounded(handlers: List<Handler>, on_tasks: Chain) | unknown(List<FunctionId>)

pub fn pile_up(checked: CheckedBounds, sources: [Interrupt], starts: [Priority]) -> Pileup {
  claim is_pileup(checked, sources, starts, result)

  bounds = checked.bounds
  var handlers = List<Handler>()
  for at, source in sources {
    invariant are_handlers_of(checked, sources[..at], handlers)

    function = checked.id_of(source.handler)
    bytes = bounds.of(function) else return :unknown(bounds.path_to_problem(function))
    handlers.push(Handler { function, priority: source.priority, bytes })
  }

  chosen = worst_pileup(handlers)
  proof chosen_are_heaviest(checked, sources, Place { starts, from: 0 }, chosen)
  on_tasks = share_of_pileup(checked, chosen, starts, task_level)
  :bounded(chosen, on_tasks)
}

// Returns the heaviest handler of each priority, lowest priority first.
fn worst_pileup(handlers: [Handler]) -> List<Handler> {
  // It could really happen.
  claim can_nest(result) and every chosen in result { handlers.has(chosen) }
  claim outweighs(result, handlers)

  var pileup = List<Handler>()
  for priority in 1..max_priority + 1 {
    invariant every chosen in pileup { chosen.priority < priority and handlers.has(chosen) }
    invariant every handler in handlers {
      if handler.priority < priority { has_match(pileup, handler) }
    }

    rivals = handlers.filter(handler => handler.priority == priority)
    if rivals.max_by(handler => handler.bytes) is some(heaviest) { pileup.push(heaviest) }
  }

  pileup
}

// The frames that these nested handlers put on the stack that starts at `from`.
pub fn share_of_pileup(
  checked: CheckedBounds,
  handlers: [Handler],
  starts: [Priority],
  from: Level,
) -> Chain {
  proved require every handler in handlers { has_its_bound(checked, handler) }
  spec place = Place { starts, from }
  claim result.bytes == machine.bytes_on(place, layers_of(handlers))

  // An interrupt's own bytes go on the stack that was in use when it came.
  var frames = Chain(), was_in_use = runs_on(starts, from, task_level)
  spec layers = layers_of(handlers)
  for at, handler in handlers {
    // The frames so far are what the processor would have put on this stack.
    invariant frames.bytes == machine.bytes_on(place, layers[..at])
    invariant was_in_use == machine.runs_on(place, machine.top_priority(layers[..at]))

    runs_here = runs_on(starts, from, handler.priority)
    if runs_here {
      frames.push(Frame {
        size: if was_in_use { interrupt_entry_size } else { 0 },
        use: :entering_handler(handler.function, handler.priority),
      })

      checked.bounds.add_frames(handler.function, edit frames)
    } else if was_in_use {
      frames.push(Frame { size: interrupt_entry_size, use: :leaving_stack })
    }

    was_in_use = runs_here
  }

  frames
}

// Whether code at this level runs on the stack that starts at `from`. The interrupt stacks start at
// `starts`.
fn runs_on(starts: [Priority], from: Level, level: Level) -> Bool {
  claim result == machine.runs_on(Place { starts, from }, level)

  from <= level and not starts.any(start => from < start <= level)
}
