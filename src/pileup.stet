// The proof that the handlers which are added to a task are the heaviest that can nest, and that
// the sum is enough.
part of analysis

// Whether each handler has its source's function and priority, and that function's bound.
spec fn are_handlers_of(checked: CheckedBounds, sources: [Interrupt], handlers: [Handler]) -> Bool {
  handlers.size == sources.size and every i, handler in handlers {
    handler.function < checked.bounds.figures.size
      and checked.bounds.figures[handler.function].is_known
      and checked.bounds.figures[handler.function].bound == handler.bytes
      and source_of(checked, handler) == sources[i]
      and bound_at(checked, sources[i].handler) == handler.bytes
  }
}

spec fn source_of(checked: CheckedBounds, handler: Handler) -> Interrupt {
  entry = checked.bounds.functions.get(handler.function)?.entry else 0
  Interrupt { handler: entry, priority: handler.priority }
}

spec fn handler_of(checked: CheckedBounds, source: Interrupt) -> Handler {
  Handler {
    function: 0,
    priority: source.priority,
    bytes: bound_at(checked, source.handler) else 0,
  }
}

// Restates what `worst_pileup` claims of handlers in terms of the task file's interrupts.
proof fn chosen_are_heaviest(
  checked: CheckedBounds,
  sources: [Interrupt],
  handlers: [Handler],
  chosen: [Handler],
) {
  require are_handlers_of(checked, sources, handlers)
  require interrupts.can_nest(chosen), every it in chosen { handlers.has(it) }
  require interrupts.outweighs(chosen, handlers)
  claim is_heaviest(checked, sources, interrupts.stack_bytes(chosen))

  heaviest = Nesting { stack: chosen.map(it => source_of(checked, it)) }
  prove every it in chosen {
    sources.has(source_of(checked, it))
      and bound_at(checked, source_of(checked, it).handler) == it.bytes
      and it.bytes >= 0
  }

  prove machine.can_nest(sources, heaviest.stack)
  prove weight(checked, heaviest.stack) == interrupts.stack_bytes(chosen)
  prove every nesting: Nesting {
    if machine.can_nest(sources, nesting.stack) {
      weight(checked, nesting.stack) <= interrupts.stack_bytes(chosen)
    }
  } by {
    stack = nesting.stack.map(it => handler_of(checked, it))
    prove interrupts.can_nest(stack)
    prove interrupts.outweighs(chosen, stack)
    interrupts.outweighs_in_total(chosen, stack)
    prove weight(checked, nesting.stack) == interrupts.stack_bytes(stack)
  }
}

// The task and each handler are within their own bounds, and those handlers are a nesting.
proof fn sum_is_enough(
  checked: CheckedBounds,
  sources: [Interrupt],
  task: Address,
  own: Int,
  pileup: Int,
) {
  require bound_at(checked, task) == own
  require are_all_known(checked, sources), is_heaviest(checked, sources, pileup)
  claim machine.is_enough(checked.image, checked.hints, sources, task, own + pileup)

  prove every moment: machine.Snapshot {
    if machine.can_nest(sources, moment.handlers.map(it => it.source)) {
      machine.snapshot_fits(checked.image, checked.hints, task, moment, own + pileup)
    }
  } by {
    nesting = Nesting { stack: moment.handlers.map(it => it.source) }
    prove weight(checked, nesting.stack) <= pileup
    run_fits(checked, task, moment.choices)
  }
}
