// The proof that no run of the machine goes over a bound, if the walk and the solver both passed
// their checks.
//
// Every run stays on the walk's trail. So its frames are always a chain of the calls that were
// found, and the solver's certificate covers all of those.
part of coverage

// No path from a function with a bound goes wrong, or uses more while it keeps to the limits.
pub proof fn bound_holds(found: Findings, figures: [Figures], id: FunctionId) {
  require is_covered(found), certificate.is_certificate(found.functions, figures)
  require id < found.functions.size and figures[id].is_known
  claim machine.is_bound(found.image, found.hints, found.functions[id].entry, figures[id].bound)

  entry = found.functions[id].entry
  prove every history: machine.History {
    machine.fits(
      found.hints,
      machine.run(found.image, found.hints, entry, history.choices),
      figures[id].bound,
    )
  } by {
    no_run_exceeds_its_bound(found, figures, id, history.choices)
  }
}

// One run's frames are turned into links, for the certificate's own proof.
proof fn no_run_exceeds_its_bound(
  found: Findings,
  figures: [Figures],
  id: FunctionId,
  choices: [Size],
) {
  require is_covered(found), certificate.is_certificate(found.functions, figures)
  require id < found.functions.size and figures[id].is_known

  spec state = machine.run(found.image, found.hints, found.functions[id].entry, choices)
  claim state.status is not :gone_wrong
  claim if machine.is_within_limits(found.hints, state) {
    machine.bytes_used(state) <= figures[id].bound
  }

  start = found.functions[id].entry
  is_known = figures.map(own => own.is_known)
  run_stays_on_trail(found, is_known, start, choices)
  links = machine.call_chain(state).map(it => link_of(found, it))
  top = link_of(found, state.current)
  callers_extend_chain(found, is_known, start, state.callers, state.current.entry, [top])
  callers_are_known(found, is_known, start, state.callers, state.current.entry)
  links_match(found, is_known, machine.call_chain(state))
  if machine.is_within_limits(found.hints, state) {
    links_obey_limits(found, machine.call_chain(state), links)
    certificate.no_chain_exceeds_its_bound(found.functions, figures, links)
  }
}

// A known function has no problems, and only calls known ones.
spec fn is_closed(functions: [Function], is_known: [Bool]) -> Bool {
  is_known.size == functions.size and every id in 0..functions.size {
    if is_known[id] {
      functions[id].problems.size == 0 and every call in functions[id].calls {
        call.callee < functions.size and is_known[call.callee]
      }
    }
  }
}

spec fn id_at(found: Findings, entry: Int) -> FunctionId {
  address = Address.of(entry) else return 0
  found.ids.get(address) else 0
}

spec fn starts_known(found: Findings, is_known: [Bool], entry: Int) -> Bool {
  id = id_at(found, entry)
  id < found.functions.size
    and id < is_known.size
    and found.functions[id].entry == entry
    and is_known[id]
}

spec fn was_visited(found: Findings, id: FunctionId, pc: Int, frame: Int) -> Bool {
  0 <= pc <= isa.max_image_size and Size.of(frame) is not none and found.reaches(id, pc, frame)
}

// The call is one that was found, and if the callee can return, the walk went on from there.
spec fn waits_for(found: Findings, is_known: [Bool], caller: Activation, entry: Int) -> Bool {
  (id, callee) = (id_at(found, caller.entry), id_at(found, entry))
  starts_known(found, is_known, caller.entry)
    and (any call in found.functions[id].calls {
      call.callee == callee and call.held == caller.frame
    })
    and if found.returns(callee) {
      if caller.frame == 0 {
        found.returns(id)
      } else {
        was_visited(found, id, caller.pc + 4, caller.frame)
      }
    }
}

// Whether these callers lead from `start` to `entry`.
spec fn lead_to(
  found: Findings,
  is_known: [Bool],
  start: Int,
  callers: [Activation],
  entry: Int,
) -> Bool {
  caller = callers.last() else return entry == start
  waits_for(found, is_known, caller, entry)
    and lead_to(found, is_known, start, callers[..callers.size - 1], caller.entry)
}

// What holds after every step of a run.
spec fn is_on_trail(found: Findings, is_known: [Bool], start: Int, state: State) -> Bool {
  current = state.current
  id = id_at(found, current.entry)
  starts_known(found, is_known, current.entry)
    and lead_to(found, is_known, start, state.callers, current.entry)
    and 0 <= current.frame <= found.functions[id].peak
    and match state.status {
      :running => machine.assumption(found.hints, current.entry) is not none
        or was_visited(found, id, current.pc, current.frame)
      :returning => found.returns(id)
      :stopped => true
      :gone_wrong => false
    }
}

proof fn run_stays_on_trail(found: Findings, is_known: [Bool], start: Int, choices: [Size]) {
  require is_covered(found),
    is_closed(found.functions, is_known),
    starts_known(found, is_known, start)
  claim is_on_trail(found, is_known, start, machine.run(found.image, found.hints, start, choices))

  if choices.last() is some(choice) {
    earlier = choices[..choices.size - 1]
    run_stays_on_trail(found, is_known, start, earlier)
    state = machine.run(found.image, found.hints, start, earlier)

    // An assumed function needs no lemma, since its entry's check covers all that it can do.
    if state.status is :running and machine.assumption(found.hints, state.current.entry) is none {
      instruction_stays_on_trail(found, is_known, start, state, choice)
    }

    if state.status is :returning { return_stays_on_trail(found, is_known, start, state) }
  }
}

proof fn instruction_stays_on_trail(
  found: Findings,
  is_known: [Bool],
  start: Int,
  state: State,
  choice: Size,
) {
  require is_covered(found), is_closed(found.functions, is_known)
  require is_on_trail(found, is_known, start, state), state.status is :running
  require machine.assumption(found.hints, state.current.entry) is none
  claim is_on_trail(
    found,
    is_known,
    start,
    machine.execute(found.image, found.hints, state, choice),
  )

  (id, site) = (id_at(found, state.current.entry), Address(state.current.pc))
  machine.decoder_follows_the_table(found.image, site)
  prove found.trail.visit(u32(id), site) is some(visit) and found.covers_visit(id, site, visit)
}

proof fn return_stays_on_trail(found: Findings, is_known: [Bool], start: Int, state: State) {
  require is_covered(found), is_closed(found.functions, is_known)
  require is_on_trail(found, is_known, start, state), state.status is :returning
  claim is_on_trail(found, is_known, start, machine.back_in_caller(state))
}

spec fn link_of(found: Findings, activation: Activation) -> Link {
  Link { function: id_at(found, activation.entry), size: Size.of(activation.frame) else 0 }
}

// A chain is defined from its outermost link, so this puts the callers on from the innermost.
proof fn callers_extend_chain(
  found: Findings,
  is_known: [Bool],
  start: Int,
  callers: [Activation],
  entry: Int,
  rest: [Link],
) {
  require lead_to(found, is_known, start, callers, entry)
  require certificate.is_chain(found.functions, rest), rest[0].function == id_at(found, entry)

  spec links = callers.map(it => link_of(found, it)) + rest
  claim certificate.is_chain(found.functions, links) and links[0].function == id_at(found, start)

  if callers.last() is some(caller) {
    outer = callers[..callers.size - 1]
    longer = [link_of(found, caller)] + rest
    callers_extend_chain(found, is_known, start, outer, caller.entry, longer)
  }
}

proof fn callers_are_known(
  found: Findings,
  is_known: [Bool],
  start: Int,
  callers: [Activation],
  entry: Int,
) {
  require lead_to(found, is_known, start, callers, entry)
  claim every caller in callers {
    starts_known(found, is_known, caller.entry) and Size.of(caller.frame) is not none
  }

  if callers.last() is some(caller) {
    callers_are_known(found, is_known, start, callers[..callers.size - 1], caller.entry)
  }
}

// The links weigh what the frames do, and name no function more often.
proof fn links_match(found: Findings, is_known: [Bool], chain: [Activation]) {
  require every it in chain {
    starts_known(found, is_known, it.entry) and Size.of(it.frame) is not none
  }

  spec links = chain.map(it => link_of(found, it))
  claim links.sum(link => link.size) == chain.sum(it => it.frame)
  claim every id in 0..found.functions.size {
    links.count(link => link.function == id)
      <= chain.count(it => it.entry == found.functions[id].entry)
  }

  if chain.size > 0 { links_match(found, is_known, chain[..chain.size - 1]) }
}

proof fn links_obey_limits(found: Findings, chain: [Activation], links: [Link]) {
  require is_covered(found)
  require every entry, limit in found.hints.limits { chain.count(it => it.entry == entry) <= limit }
  require every id in 0..found.functions.size {
    links.count(link => link.function == id)
      <= chain.count(it => it.entry == found.functions[id].entry)
  }

  claim certificate.obeys_limits(found.functions, links)
}
