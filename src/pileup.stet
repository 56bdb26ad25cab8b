// Finds the worst pileup of interrupt handlers, and each stack's share of it.
//
// A handler can interrupt a task, or a handler of a lower priority, at any instruction. So one
// handler of each priority can be in progress, each at its own worst. However the priorities are
// divided among stacks, that same pileup is the worst for each of them.
part nesting

import ./chain { ByteCount, Chain, Frame }
import ./checked { CheckedBounds, bound_at }
import ./isa { Level, Priority, interrupt_entry_size, max_priority, task_level }
import ./machine { Layer, Place }
import ./program { FunctionId }
import ./setup { Interrupt, Stack }

// `bytes` is the bound of its function.
pub data Handler { function: FunctionId, priority: Priority, bytes: ByteCount }

// The worst pileup of handlers. Every task has the same share of it, so that's worked out once.
pub type Pileup = bounded(handlers: List<Handler>, on_tasks: Chain) | unknown(List<FunctionId>)

pub fn pile_up(checked: CheckedBounds, sources: [Interrupt], starts: [Priority]) -> Pileup {
  claim is_pileup(checked, sources, starts, result)

  bounds = checked.bounds
  var handlers = List<Handler>()
  for at, source in sources {
    invariant are_handlers_of(checked, sources[..at], handlers)

    function = checked.id_of(source.handler)
    bytes = bounds.of(function) else return :unknown(bounds.path_to_problem(function))
    handlers.push(Handler { function, priority: source.priority, bytes })
  }

  chosen = worst_pileup(handlers)
  proof chosen_are_heaviest(checked, sources, Place { starts, from: 0 }, chosen)
  on_tasks = share_frames(checked, chosen, starts, task_level)
  :bounded(chosen, on_tasks)
}

// Returns the heaviest handler of each priority, lowest priority first.
fn worst_pileup(handlers: [Handler]) -> List<Handler> {
  // It could really happen.
  claim can_nest(result) and every chosen in result { handlers.has(chosen) }
  claim outweighs(result, handlers)

  var pileup = List<Handler>()
  for priority in 1..max_priority + 1 {
    invariant every chosen in pileup { chosen.priority < priority and handlers.has(chosen) }
    invariant every handler in handlers {
      if handler.priority < priority { has_match(pileup, handler) }
    }

    rivals = handlers.filter(handler => handler.priority == priority)
    if rivals.max_by(handler => handler.bytes) is some(heaviest) { pileup.push(heaviest) }
  }

  pileup
}

// What one interrupt puts on a stack: the processor's own bytes, if it came while that stack was in
// use, and then its handler, if that runs there.
data Portion { pushed: Size, handler: Handler? }

// What these nested handlers put on the stack that starts at `from`.
fn share(handlers: [Handler], starts: [Priority], from: Level) -> List<Portion> {
  spec place = Place { starts, from }
  spec layers = layers_of(handlers)
  claim bytes_of(result) == machine.bytes_on(place, layers)
  claim every portion in result {
    if portion.handler is some(it) { handlers.has(it) }
  }

  var portions = List<Portion>(), was_in_use = runs_on(starts, from, task_level)
  for at, handler in handlers {
    // The portions so far are what the processor would have put on this stack.
    invariant bytes_of(portions) == machine.bytes_on(place, layers[..at])
    invariant was_in_use == machine.runs_on(place, machine.top_priority(layers[..at]))

    runs_here = runs_on(starts, from, handler.priority)
    if was_in_use or runs_here {
      portions.push(Portion {
        pushed: if was_in_use { interrupt_entry_size } else { 0 },
        handler: if runs_here { handler } else { none },
      })
    }

    was_in_use = runs_here
  }

  portions
}

pub fn share_bytes(handlers: [Handler], starts: [Priority], from: Level) -> ByteCount {
  claim result == machine.bytes_on(Place { starts, from }, layers_of(handlers))

  share(handlers, starts, from).sum(it => it.pushed + (it.handler?.bytes else 0))
}

pub fn share_frames(
  checked: CheckedBounds,
  handlers: [Handler],
  starts: [Priority],
  from: Level,
) -> Chain {
  proved require every handler in handlers { has_its_bound(checked, handler) }
  claim result.bytes == machine.bytes_on(Place { starts, from }, layers_of(handlers))

  portions = share(handlers, starts, from)
  var frames = Chain()
  for at, Portion { pushed, handler } in portions {
    invariant frames.bytes == bytes_of(portions[..at])

    if handler is some(it) {
      frames.push(Frame { size: pushed, use: :entering_handler(it.function, it.priority) })
      checked.bounds.add_frames(it.function, edit frames)
    } else {
      frames.push(Frame { size: pushed, use: :leaving_stack })
    }
  }

  frames
}

// Whether code at this level runs on the stack that starts at `from`. The interrupt stacks start at
// `starts`.
fn runs_on(starts: [Priority], from: Level, level: Level) -> Bool {
  claim result == machine.runs_on(Place { starts, from }, level)

  from <= level and not starts.any(start => from < start <= level)
}
