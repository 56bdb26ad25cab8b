// Finds the worst pileup of interrupt handlers.
//
// A handler can interrupt a task, or a handler of a lower priority, at any instruction. So one
// handler of each priority can be in progress, each at its own worst. However the priorities are
// divided among stacks, that same pileup is the worst for each of them.
import ./chain { ByteCount }
import ./isa { Level, Priority, max_priority }
import ./machine { Layer, Place, bytes_on, top_priority }
import ./program { FunctionId }

// `bytes` is the bound of its function.
pub data Handler { function: FunctionId, priority: Priority, bytes: ByteCount }

// Returns the heaviest handler of each priority, lowest priority first.
pub fn worst_pileup(handlers: [Handler]) -> List<Handler> {
  // It could really happen.
  claim can_nest(result) and every chosen in result { handlers.has(chosen) }
  claim outweighs(result, handlers)

  var pileup = List<Handler>()
  for priority in 1..max_priority + 1 {
    invariant every chosen in pileup { chosen.priority < priority and handlers.has(chosen) }
    invariant every handler in handlers {
      if handler.priority < priority { has_match(pileup, handler) }
    }

    rivals = handlers.filter(handler => handler.priority == priority)
    if rivals.max_by(handler => handler.bytes) is some(heaviest) { pileup.push(heaviest) }
  }

  pileup
}

// Whether code at this level runs on the stack that starts at `from`. The interrupt stacks start at
// `starts`.
pub fn runs_on(starts: [Priority], from: Level, level: Level) -> Bool {
  claim result == machine.runs_on(Place { starts, from }, level)

  from <= level and not starts.any(start => from < start <= level)
}

// Whether each can interrupt those before it.
pub spec fn can_nest(stack: [Handler]) -> Bool {
  every i in 0..stack.size {
    every j in i + 1..stack.size { stack[i].priority < stack[j].priority }
  }
}

pub spec fn layers_of(stack: [Handler]) -> [Layer] {
  stack.map(it => Layer { priority: it.priority, bytes: it.bytes })
}

spec fn has_match(pileup: [Handler], handler: Handler) -> Bool {
  any chosen in pileup {
    chosen.priority == handler.priority and chosen.bytes >= handler.bytes
  }
}

pub spec fn outweighs(pileup: [Handler], handlers: [Handler]) -> Bool {
  every handler in handlers { has_match(pileup, handler) }
}

// In whatever order interrupts come, they put no more on any stack than the worst pileup does.
pub proof fn no_nesting_is_worse(place: Place, handlers: [Handler], stack: [Handler]) {
  require every handler in handlers { handler.bytes >= 0 }
  require can_nest(stack), every handler in stack { handlers.has(handler) }
  claim bytes_on(place, layers_of(stack)) <= bytes_on(place, layers_of(worst_pileup(handlers)))

  outweighs_in_total(place, layers_of(worst_pileup(handlers)), layers_of(stack))
}

pub spec fn is_rising(layers: [Layer]) -> Bool {
  every i in 0..layers.size {
    every j in i + 1..layers.size { layers[i].priority < layers[j].priority }
  }
}

// Each light layer is paired off with its match, from the top. The second claim is for the 20 bytes
// that one more interrupt would add.
pub proof fn outweighs_in_total(place: Place, heavy: [Layer], light: [Layer]) {
  require is_rising(heavy), is_rising(light), every layer in heavy { layer.bytes >= 0 }
  require every layer in light {
    any it in heavy { it.priority == layer.priority and it.bytes >= layer.bytes }
  }

  claim bytes_on(place, light) <= bytes_on(place, heavy)
  claim bytes_if_interrupted(place, light) <= bytes_if_interrupted(place, heavy)
  decreases heavy.size

  if heavy.last() is some(top) {
    rest = if light.last()?.priority == top.priority { light[..light.size - 1] } else { light }
    outweighs_in_total(place, heavy[..heavy.size - 1], rest)
  }
}

spec fn bytes_if_interrupted(place: Place, layers: [Layer]) -> Int {
  bytes_on(place, layers) + if machine.runs_on(place, top_priority(layers)) { 20 } else { 0 }
}
