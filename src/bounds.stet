// Works out the most stack that each function can use, with all that it calls.
//
// Functions that can all call each other form a group, and a function that isn't recursive is a
// group by itself. Callees' groups are done before their callers'. Inside a group, a chain is cut
// wherever it meets a function that has a limit, which leaves a lead-in, some rounds from one
// limited function to the next, and an exit. Each limited function is charged its heaviest round
// for every time that it may appear, except that one of them ends with an exit instead.
//
// So the time doesn't depend on the limits. With one limit in a group, the chain is a real one.
// With several, the rounds may not fit together, so search.stet finds the worst real chain instead.
// That's as hard as finding a graph's longest path, so a group that's too large for it is still
// charged in this way, and its chain gets a warning.
import graph
import ./certificate { Figures }
import ./causes { Causes, report_recursion }
import ./chain { ByteCount, Chain, Frame }
import ./program { Call, Function, FunctionId }
import ./search { Candidate, Search, Tally }

// The heaviest way on from a function: its bytes, and the call that it starts with, if any.
data Route { bytes: ByteCount = 0, call: Call? = none }

// The most that a group with limits can use, from the first limited function in a chain onward.
// `last` is the one that takes the exit.
data Recursion { bytes: ByteCount, last: FunctionId, rounds: List<Frame>, has_several_limits: Bool }

pub type Bounds {
  pub readonly functions: List<Function>,
  groups: graph.Components,
  causes: Causes,

  // For each function, the route up to the next limited function of its group.
  rounds: List<Route>,

  // For each function, the route to the top of the stack that meets no more of those.
  exits: List<Route>,

  // A group with limits is in one of these. The first is by the number of the group.
  recursions: Map<u32, Recursion> = Map(),
  search: Search = Search(),

  // The results, which are all that `of` reads.
  pub readonly figures: List<Figures> = [],
}

pub fn solve(take functions: List<Function>) -> Bounds {
  claim certificate.is_certificate(result.functions, result.figures)

  var bounds = propose(functions)
  bounds.figures = List.filled_by(bounds.functions.size, id => bounds.figures_of(id))
  if not certificate.check(bounds.functions, bounds.figures) {
    panic("the solver's bounds are unsafe")
  }

  bounds
}

fn propose(take functions: List<Function>) -> Bounds {
  calls = program.call_graph(functions)
  groups = calls.strongly_connected_components()

  // These calls can be repeated without counting against any limit, so they mustn't form a cycle.
  uncounted_calls = calls.filter_edges((caller, edge) => {
    groups.labels[edge.target] == groups.labels[caller] and functions[edge.target].limit is none
  })

  cycles = uncounted_calls.strongly_connected_components()
  report_recursion(edit functions, cycles)
  causes = Causes(functions, calls)

  // The sort is stable, so inside a group, a function still comes after its uncounted callees.
  var order = cycles.order.filter(id => not causes.has(id))
  order.sort_by_int(id => groups.labels[id])

  candidates = order.chunks_by(id => groups.labels[id]).filter_map(members => {
    Candidate {
      group: groups.labels[members[0]],
      size: try search.size_to_search(functions, members),
    }
  })

  searched = search.choose(candidates)
  routes = List.filled(functions.size, Route {})
  var bounds = Bounds { functions, groups, causes, rounds: routes, exits: routes }
  for members in order.chunks_by(id => bounds.group_of(id)) {
    for id in members { bounds.find_routes(id) }
    if searched.has(bounds.group_of(members[0])) {
      bounds.search.add(bounds.functions, members, id => bounds.exits[id].bytes)
    } else {
      bounds.add_up_rounds(members)
    }
  }

  bounds
}

fn Bounds.find_routes(edit self, id: FunctionId) {
  var round = Route {}, exit = Route { bytes: @functions[id].peak }
  for call in @functions[id].calls {
    if @group_of(call.callee) != @group_of(id) {
      exit.consider(call, @known_bound(call.callee))
    } else if @functions[call.callee].limit is none {
      exit.consider(call, @exits[call.callee].bytes)
      round.consider(call, @rounds[call.callee].bytes)
    } else {
      round.consider(call, 0)
    }
  }

  (@rounds[id], @exits[id]) = (round, exit)
}

// Takes the call if it's heavier, given the bytes that come after it.
fn Route.consider(edit self, call: Call, bytes_after: ByteCount) {
  bytes = call.held + bytes_after

  // A round of tail calls weighs nothing, but it's still the way to the next limited function.
  is_first_way = @call is none and @bytes == 0
  if bytes > @bytes or is_first_way { self = Route { bytes, call } }
}

fn Bounds.add_up_rounds(edit self, members: [u32]) {
  limited = members.filter(id => @functions[id].limit is not none)
  last = limited.max_by(id => @exits[id].bytes - @rounds[id].bytes) else return
  var bytes = @exits[last].bytes
  for id in limited { bytes += @round_count(id, last) * @rounds[id].bytes }
  @recursions[@group_of(last)] = Recursion {
    bytes,
    last,
    rounds: @round_frames(members, last),
    has_several_limits: limited.size > 1,
  }
}

// The frames of a group's rounds. Each function has one, however many rounds go through it.
fn Bounds.round_frames(self, members: [u32], last: FunctionId) -> List<Frame> {
  // In reverse, a function comes after all those whose rounds go on through it.
  var counts = Map<FunctionId, Size>()
  for id in reverse members {
    times = @round_count(id, last) + (counts.get(id) else 0)
    if times == 0 { continue }
    counts[id] = times
    call = @rounds[id].call else continue
    if @functions[call.callee].limit is none { counts.get_or_insert(call.callee, 0) += times }
  }

  // Callers tend to be printed first: this is the order of a depth-first search, and from each
  // function with a limit, the calls are followed until they meet a frame that's listed already.
  var frames = List<Frame>()
  for start in reverse @groups.members(@group_of(last)) {
    if @functions[start].limit is none { continue }
    var id: FunctionId = start
    while counts.swap_remove(id) is some(times) and @rounds[id].call is some(call) {
      frames.push(Frame { size: call.held, times, use: :calling(id, call) })
      id = call.callee
    }
  }

  frames
}

// How many rounds start from a function, in a group whose exit is from `last`.
fn Bounds.round_count(self, id: FunctionId, last: FunctionId) -> Size {
  limit = @functions[id].limit else return 0
  if id == last { limit - 1 } else { limit }
}

fn Bounds.group_of(self, id: FunctionId) -> u32 { @groups.labels[id] }

fn Bounds.figures_of(self, id: FunctionId) -> Figures {
  if @search.members.get(id) is some(member) {
    return Figures {
      is_known: true,
      group: @group_of(id),
      bound: member.bound,
      price: member.price,
      exit: @exits[id].bytes,
      cover: :table(member.table),
    }
  }

  is_limited = @functions[id].limit is not none
  var uncharged: ByteCount = if is_limited { 0 } else { @rounds[id].bytes }
  if @recursions.get(@group_of(id)) is some(recursion) {
    uncharged += @exits[recursion.last].bytes - @rounds[recursion.last].bytes
  }

  Figures {
    is_known: not @causes.has(id),
    group: @group_of(id),
    bound: @known_bound(id),
    price: if is_limited { @rounds[id].bytes } else { 0 },
    exit: @exits[id].bytes,
    cover: :uncharged(uncharged),
  }
}

// The most bytes that a call of this function can use, or none if that's unknown.
pub fn Bounds.of(self, id: FunctionId) -> ByteCount? {
  if @figures[id].is_known { @figures[id].bound } else { none }
}

fn Bounds.known_bound(self, id: FunctionId) -> ByteCount {
  if @search.members.get(id) is some(member) { return member.bound }
  recursion = @recursions.get(@group_of(id)) else return @exits[id].bytes
  lead_in: ByteCount = if @functions[id].limit is none { @rounds[id].bytes } else { 0 }
  max(@exits[id].bytes, lead_in + recursion.bytes)
}

// Adds the frames that are responsible for a function's bound.
pub fn Bounds.add_frames(self, start: FunctionId, edit chain: Chain) {
  proved require start < @figures.size and @figures[start].is_known
  claim @of(start) == chain.bytes - (old chain).bytes

  bytes_before = chain.bytes
  var id = @add_recursion(start, edit chain)
  while @exits[id].call is some(call) {
    chain.push(Frame { size: call.held, use: :calling(id, call) })
    is_leaving_group = @group_of(call.callee) != @group_of(id)
    id = if is_leaving_group { @add_recursion(call.callee, edit chain) } else { call.callee }
  }

  chain.push(Frame { size: @functions[id].peak, use: :at_peak(id) })
  if @of(start) != chain.bytes - bytes_before { panic("the chain doesn't add up to the bound") }
}

// Adds the lead-in and the rounds of a chain that enters a group here, if going straight to an exit
// would be lighter. Returns the function whose exit comes next.
fn Bounds.add_recursion(self, entered: FunctionId, edit chain: Chain) -> FunctionId {
  if @search.members.has(entered) { return @add_searched(entered, edit chain) }
  recursion = @recursions.get(@group_of(entered)) else return entered
  if @known_bound(entered) == @exits[entered].bytes { return entered }

  if recursion.has_several_limits {
    chain.push(Frame { size: 0, use: :warning_of_limits(entered) })
  }

  var id = entered
  while @functions[id].limit is none {
    call = @rounds[id].call else panic("a recursion's functions all lead to one with a limit")
    chain.push(Frame { size: call.held, use: :calling(id, call) })
    id = call.callee
  }

  for frame in recursion.rounds { chain.push(frame) }
  recursion.last
}

// Adds one frame for each call that a chain makes inside a group that was searched, even on its way
// to the exit. Returns the last function of the group that it's in.
fn Bounds.add_searched(self, entered: FunctionId, edit chain: Chain) -> FunctionId {
  var tally = Tally()
  var id = @search.count_calls(entered, edit tally)
  while @exits[id].call is some(call) and @group_of(call.callee) == @group_of(id) {
    tally.get_or_insert((id, call), 0) += 1
    id = call.callee
  }

  for (caller, call), times in tally {
    chain.push(Frame { size: call.held, times, use: :calling(caller, call) })
  }

  id
}

// The shortest series of calls from a function with no bound to one that has a problem itself.
pub fn Bounds.path_to_problem(self, start: FunctionId) -> List<FunctionId> {
  require @of(start) is none

  @causes.path_to_problem(start)
}
