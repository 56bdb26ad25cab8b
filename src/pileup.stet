// The proof that the handlers which are chosen put the most on each stack of any that can nest, and
// that the sum is enough.
part of analysis

// Whether each handler has its source's function and priority, and that function's bound.
spec fn are_handlers_of(checked: CheckedBounds, sources: [Interrupt], handlers: [Handler]) -> Bool {
  handlers.size == sources.size and every i, handler in handlers {
    has_its_bound(checked, handler) and source_of(checked, handler) == sources[i]
  }
}

spec fn has_its_bound(checked: CheckedBounds, handler: Handler) -> Bool {
  handler.function < checked.bounds.figures.size
    and checked.bounds.figures[handler.function].is_known
    and checked.bounds.figures[handler.function].bound == handler.bytes
    and bound_at(checked, source_of(checked, handler).handler) == handler.bytes
}

spec fn source_of(checked: CheckedBounds, handler: Handler) -> Interrupt {
  entry = checked.bounds.functions.get(handler.function)?.entry else 0
  Interrupt { handler: entry, priority: handler.priority }
}

// What `worst_pileup` claims of handlers, in terms of the task file's interrupts.
spec fn are_worst(checked: CheckedBounds, sources: [Interrupt], chosen: [Handler]) -> Bool {
  interrupts.can_nest(chosen)
    and (every it in chosen {
      has_its_bound(checked, it) and sources.has(source_of(checked, it))
    })
    and every source in sources {
      any it in chosen {
        it.priority == source.priority and it.bytes >= at_its_bound(checked, source).bytes
      }
    }
}

proof fn chosen_are_heaviest(
  checked: CheckedBounds,
  sources: [Interrupt],
  place: Place,
  chosen: [Handler],
) {
  require are_worst(checked, sources, chosen)

  spec layers = interrupts.layers_of(chosen)
  claim is_heaviest(checked, sources, place, machine.bytes_on(place, layers))

  heaviest = Nesting { stack: chosen.map(it => source_of(checked, it)) }
  prove heaviest.stack.map(it => at_its_bound(checked, it)) == layers
  prove every nesting: Nesting {
    if machine.can_nest(sources, nesting.stack) {
      weight(checked, place, nesting.stack) <= machine.bytes_on(place, layers)
    }
  } by {
    interrupts.outweighs_in_total(place, layers, nesting.stack.map(it => at_its_bound(checked, it)))
  }
}

// The task and each handler are within their own bounds, and those handlers are a nesting.
proof fn sum_is_enough(
  checked: CheckedBounds,
  sources: [Interrupt],
  starts: [Priority],
  stack: Stack,
  bytes: Int,
) {
  require are_all_known(checked, sources), is_total(checked, sources, starts, stack, bytes)
  claim machine.is_enough(checked.image, checked.hints, sources, starts, stack, bytes)

  place = Place { starts, from: if stack is :from_priority(start) { start } else { 0 } }
  prove every moment: machine.Snapshot {
    if machine.can_nest(sources, moment.handlers.map(it => it.source)) {
      machine.snapshot_fits(checked.image, checked.hints, starts, stack, moment, bytes)
    }
  } by {
    handlers_fit(checked, place, moment.handlers)
  }
}

// Handlers at any point of their code put no more on a stack than they would at their bounds.
proof fn handlers_fit(checked: CheckedBounds, place: Place, handlers: [machine.InProgress]) {
  require every it in handlers { bound_at(checked, it.source.handler) is not none }

  spec states =
    handlers.map(it => machine.run(checked.image, checked.hints, it.source.handler, it.choices))
  spec layers = handlers.map(it => machine.layer_of(checked.image, checked.hints, it))
  claim every state in states { state.status is not :gone_wrong }
  claim if every state in states { machine.is_within_limits(checked.hints, state) } {
    machine.bytes_on(place, layers) <= weight(checked, place, handlers.map(it => it.source))
  }

  if handlers.last() is some(top) { handlers_fit(checked, place, handlers[..handlers.size - 1]) }
}
