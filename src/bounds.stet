// Works out the most stack that each function can use, with all that it calls.
//
// Functions that can all call each other form a group, and a function that isn't recursive is a
// group by itself. Callees' groups are done before their callers'. Inside a group, a chain is cut
// wherever it meets a function that has a limit, which leaves a lead-in, some rounds from one
// limited function to the next, and an exit.
//
// This file finds the exits. With several limits, search.stet finds the worst real chain that leads
// up to one. That's as hard as finding a graph's longest path, so a group that's too large for it
// goes to charges.stet, along with all the others.
import graph
import ./causes { Causes, report_recursion }
import ./certificate { Figures }
import ./chain { ByteCount, Chain, Frame }
import ./charges { Charges }
import ./program { Call, Function, FunctionId }
import ./route { Route }
import ./search { Candidate, Search }

pub type Bounds {
  pub readonly functions: List<Function>,

  // The results, which are all that `of` reads.
  pub readonly figures: List<Figures>,

  // For each function, the first call of its exit: the heaviest way to the top of the stack that
  // meets no more of its group's limits. It's none if that's the function's own peak.
  exit_calls: List<Call?>,
  charges: Charges,
  search: Search = Search(),
  causes: Causes,
}

pub fn solve(take functions: List<Function>) -> Bounds {
  claim certificate.is_certificate(result.functions, result.figures)

  bounds = propose(functions)
  if not certificate.check(bounds.functions, bounds.figures) {
    panic("the solver's bounds are unsafe")
  }

  bounds
}

fn propose(take functions: List<Function>) -> Bounds {
  calls = program.call_graph(functions)
  groups = calls.strongly_connected_components()

  // These calls can be repeated without counting against any limit, so they mustn't form a cycle.
  uncounted_calls = calls.filter_edges((caller, edge) => {
    groups.labels[edge.target] == groups.labels[caller] and functions[edge.target].limit is none
  })

  cycles = uncounted_calls.strongly_connected_components()
  report_recursion(edit functions, cycles)
  causes = Causes(functions, calls)

  // The sort is stable, so inside a group, a function still comes after its uncounted callees.
  var order = cycles.order.filter(id => not causes.has(id))
  order.sort_by_int(id => groups.labels[id])

  candidates = order.chunks_by(id => groups.labels[id]).filter_map(members => {
    Candidate {
      group: groups.labels[members[0]],
      size: try search.size_to_search(functions, members),
    }
  })

  searched = search.choose(candidates)
  count = functions.size
  var bounds = Bounds {
    functions,
    figures: groups.labels.map(group => unknown_figures(group)),
    exit_calls: List.filled(count, none),
    charges: Charges(count),
    causes,
  }

  for members in order.chunks_by(id => groups.labels[id]) {
    for id in members { bounds.find_exit(groups, id) }
    if searched.has(groups.labels[members[0]]) {
      bounds.search.add(bounds.functions, members, edit bounds.figures)
    } else {
      bounds.charges.add(bounds.functions, groups, members, edit bounds.figures)
    }
  }

  bounds
}

fn unknown_figures(group: Size) -> Figures {
  Figures { is_known: false, group, bound: 0, price: 0, exit: 0, cover: :uncharged(0) }
}

// The exit is also the bound, unless the function's group turns out to have rounds.
fn Bounds.find_exit(edit self, groups: graph.Components, id: FunctionId) {
  var exit = Route { bytes: @functions[id].peak }
  for call in @functions[id].calls {
    if groups.labels[call.callee] != groups.labels[id] {
      exit.consider(call, @figures[call.callee].bound)
    } else if @functions[call.callee].limit is none {
      exit.consider(call, @figures[call.callee].exit)
    }
  }

  edit own = @figures[id]
  (own.is_known, own.exit, own.bound) = (true, exit.bytes, exit.bytes)
  @exit_calls[id] = exit.call
}

// The most bytes that a call of this function can use, or none if that's unknown.
pub fn Bounds.of(self, id: FunctionId) -> ByteCount? {
  if @figures[id].is_known { @figures[id].bound } else { none }
}

pub fn Bounds.is_any_unknown(self) -> Bool { not @causes.is_empty() }

// Adds the frames that are responsible for a function's bound.
pub fn Bounds.add_frames(self, start: FunctionId, edit chain: Chain) {
  proved require start < @figures.size and @figures[start].is_known
  claim @of(start) == chain.bytes - (old chain).bytes

  bytes_before = chain.bytes
  var id = @enter_group(start, edit chain)
  while @exit_calls[id] is some(call) {
    chain.push(Frame { size: call.held, use: :calling(id, call) })
    is_leaving_group = @figures[call.callee].group != @figures[id].group
    id = if is_leaving_group { @enter_group(call.callee, edit chain) } else { call.callee }
  }

  chain.push(Frame { size: @functions[id].peak, use: :at_peak(id) })
  if @of(start) != chain.bytes - bytes_before { panic("the chain doesn't add up to the bound") }
}

// Adds the frames of any recursion that a chain enters here. Returns the function whose exit comes
// next.
fn Bounds.enter_group(self, entered: FunctionId, edit chain: Chain) -> FunctionId {
  match @figures[entered].cover {
    :uncharged(_) => @charges.add_frames(@functions, @figures, entered, edit chain)
    :table(_) => @search.add_frames(@figures, @exit_calls, entered, edit chain)
  }
}

// The shortest series of calls from a function with no bound to one that has a problem itself.
pub fn Bounds.path_to_problem(self, start: FunctionId) -> List<FunctionId> {
  require @of(start) is none

  @causes.path_to_problem(start)
}
