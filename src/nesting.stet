// The terms that the pileup's claims use, and the proof that the handlers which are chosen put the
// most on each stack of any that can nest, and that the sum is enough.
part of pileup

pub spec fn are_all_known(checked: CheckedBounds, sources: [Interrupt]) -> Bool {
  every source in sources { bound_at(checked, source.handler) is not none }
}

// What these handlers put on one stack if they're all at their bounds at once.
pub spec fn weight(checked: CheckedBounds, place: Place, stack: [Interrupt]) -> Int {
  machine.bytes_on(place, stack.map(it => at_its_bound(checked, it)))
}

pub spec fn at_its_bound(checked: CheckedBounds, source: Interrupt) -> Layer {
  Layer { priority: source.priority, bytes: bound_at(checked, source.handler) else 0 }
}

pub spec data Nesting { stack: [Interrupt] }

// Some handlers that can nest put just this much on a stack, and none put more.
pub spec fn is_heaviest(
  checked: CheckedBounds,
  sources: [Interrupt],
  place: Place,
  bytes: Int,
) -> Bool {
  opaque
  (any it: Nesting {
    machine.can_nest(sources, it.stack) and weight(checked, place, it.stack) == bytes
  })
    and every it: Nesting {
      if machine.can_nest(sources, it.stack) { weight(checked, place, it.stack) <= bytes }
    }
}

pub spec fn is_pileup(
  checked: CheckedBounds,
  sources: [Interrupt],
  starts: [Priority],
  pileup: Pileup,
) -> Bool {
  match pileup {
    :bounded(handlers, on_tasks) => are_all_known(checked, sources)
      and are_worst(checked, sources, handlers)
      and is_heaviest(checked, sources, Place { starts, from: 0 }, on_tasks.bytes)
    :unknown(_) => not are_all_known(checked, sources)
  }
}

pub spec fn is_total(
  checked: CheckedBounds,
  sources: [Interrupt],
  starts: [Priority],
  stack: Stack,
  bytes: Int,
) -> Bool {
  match stack {
    :of_task(task) => bound_at(checked, task) is some(own)
      and is_heaviest(checked, sources, Place { starts, from: 0 }, bytes - own)
    :from_priority(from) => is_heaviest(checked, sources, Place { starts, from }, bytes)
  }
}

// Whether each can interrupt those before it.
spec fn can_nest(stack: [Handler]) -> Bool {
  every i in 0..stack.size {
    every j in i + 1..stack.size { stack[i].priority < stack[j].priority }
  }
}

pub spec fn layers_of(stack: [Handler]) -> [Layer] {
  stack.map(it => Layer { priority: it.priority, bytes: it.bytes })
}

spec fn bytes_of(portions: [Portion]) -> Int {
  portions.sum(it => it.pushed + (it.handler?.bytes else 0))
}

spec fn has_match(pileup: [Handler], handler: Handler) -> Bool {
  any chosen in pileup {
    chosen.priority == handler.priority and chosen.bytes >= handler.bytes
  }
}

spec fn outweighs(pileup: [Handler], handlers: [Handler]) -> Bool {
  every handler in handlers { has_match(pileup, handler) }
}

// Whether each handler has its source's function and priority, and that function's bound.
spec fn are_handlers_of(checked: CheckedBounds, sources: [Interrupt], handlers: [Handler]) -> Bool {
  handlers.size == sources.size and every i, handler in handlers {
    has_its_bound(checked, handler) and source_of(checked, handler) == sources[i]
  }
}

spec fn has_its_bound(checked: CheckedBounds, handler: Handler) -> Bool {
  handler.function < checked.bounds.figures.size
    and checked.bounds.figures[handler.function].is_known
    and checked.bounds.figures[handler.function].bound == handler.bytes
    and bound_at(checked, source_of(checked, handler).handler) == handler.bytes
}

spec fn source_of(checked: CheckedBounds, handler: Handler) -> Interrupt {
  entry = checked.bounds.functions.get(handler.function)?.entry else 0
  Interrupt { handler: entry, priority: handler.priority }
}

// What `worst_pileup` claims of handlers, in terms of the task file's interrupts.
spec fn are_worst(checked: CheckedBounds, sources: [Interrupt], chosen: [Handler]) -> Bool {
  can_nest(chosen)
    and (every it in chosen {
      has_its_bound(checked, it) and sources.has(source_of(checked, it))
    })
    and every source in sources {
      any it in chosen {
        it.priority == source.priority and it.bytes >= at_its_bound(checked, source).bytes
      }
    }
}

pub proof fn chosen_are_heaviest(
  checked: CheckedBounds,
  sources: [Interrupt],
  place: Place,
  chosen: [Handler],
) {
  require are_worst(checked, sources, chosen)

  spec layers = layers_of(chosen)
  claim is_heaviest(checked, sources, place, machine.bytes_on(place, layers))

  heaviest = Nesting { stack: chosen.map(it => source_of(checked, it)) }
  prove heaviest.stack.map(it => at_its_bound(checked, it)) == layers
  prove every nesting: Nesting {
    if machine.can_nest(sources, nesting.stack) {
      weight(checked, place, nesting.stack) <= machine.bytes_on(place, layers)
    }
  } by {
    outweighs_in_total(place, layers, nesting.stack.map(it => at_its_bound(checked, it)))
  }
}

spec fn is_rising(layers: [Layer]) -> Bool {
  every i in 0..layers.size {
    every j in i + 1..layers.size { layers[i].priority < layers[j].priority }
  }
}

// Each light layer is paired off with its match, from the top. The second claim is for the 20 bytes
// that one more interrupt would add.
proof fn outweighs_in_total(place: Place, heavy: [Layer], light: [Layer]) {
  require is_rising(heavy), is_rising(light), every layer in heavy { layer.bytes >= 0 }
  require every layer in light {
    any it in heavy { it.priority == layer.priority and it.bytes >= layer.bytes }
  }

  claim machine.bytes_on(place, light) <= machine.bytes_on(place, heavy)
  claim bytes_if_interrupted(place, light) <= bytes_if_interrupted(place, heavy)
  decreases heavy.size

  if heavy.last() is some(top) {
    rest = if light.last()?.priority == top.priority { light[..light.size - 1] } else { light }
    outweighs_in_total(place, heavy[..heavy.size - 1], rest)
  }
}

spec fn bytes_if_interrupted(place: Place, layers: [Layer]) -> Int {
  machine.bytes_on(place, layers)
    + if machine.runs_on(place, machine.top_priority(layers)) { 20 } else { 0 }
}

// The task and each handler are within their own bounds, and those handlers are a nesting.
pub proof fn sum_is_enough(
  checked: CheckedBounds,
  sources: [Interrupt],
  starts: [Priority],
  stack: Stack,
  bytes: Int,
) {
  require are_all_known(checked, sources), is_total(checked, sources, starts, stack, bytes)
  claim machine.is_enough(checked.image, checked.hints, sources, starts, stack, bytes)

  place = Place { starts, from: if stack is :from_priority(start) { start } else { 0 } }
  prove every moment: machine.Snapshot {
    if machine.can_nest(sources, moment.handlers.map(it => it.source)) {
      machine.snapshot_fits(checked.image, checked.hints, starts, stack, moment, bytes)
    }
  } by {
    handlers_fit(checked, place, moment.handlers)
  }
}

// Handlers at any point of their code put no more on a stack than they would at their bounds.
proof fn handlers_fit(checked: CheckedBounds, place: Place, handlers: [machine.InProgress]) {
  require every it in handlers { bound_at(checked, it.source.handler) is not none }

  spec states =
    handlers.map(it => machine.run(checked.image, checked.hints, it.source.handler, it.choices))
  spec layers = handlers.map(it => machine.layer_of(checked.image, checked.hints, it))
  claim every state in states { state.status is not :gone_wrong }
  claim if every state in states { machine.is_within_limits(checked.hints, state) } {
    machine.bytes_on(place, layers) <= weight(checked, place, handlers.map(it => it.source))
  }

  if handlers.last() is some(top) { handlers_fit(checked, place, handlers[..handlers.size - 1]) }
}
