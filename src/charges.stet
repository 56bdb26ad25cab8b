// Bounds a recursion without a search, in a time that doesn't depend on its limits.
//
// Each limited function is charged its heaviest round for every time that it may appear, except
// that one of them ends with an exit instead. With one limit, the chain is a real one. With
// several, the rounds may not fit together, so the chain gets a warning.
import graph
import ./certificate { Figures }
import ./chain { ByteCount, Chain, Frame }
import ./program { Function, FunctionId }
import ./route { Route }

pub type Charges {
  // For each function, the route up to the next limited function of its group.
  routes_to_limit: List<Route>,
  recursions: Map<Size, Recursion> = Map(),  // by group
}

// `frames` are those of all its rounds, and `last` is the limited function that takes the exit.
data Recursion { frames: List<Frame>, last: FunctionId, has_several_limits: Bool }

pub fn Charges.new(function_count: Size) -> Charges {
  Charges { routes_to_limit: List.filled(function_count, Route {}) }
}

// Completes the figures of one group, which have their exits so far. Each member comes after its
// callees that have no limit.
pub fn Charges.add(
  edit self,
  functions: [Function],
  groups: graph.Components,
  members: [u32],
  edit figures: [Figures],
) {
  limited = members.filter(id => functions[id].limit is not none)
  if limited.is_empty() { return }
  for id in members {
    @routes_to_limit[id] = @route_to_limit(functions, groups, id)
  }

  last = limited.max_by(id => figures[id].exit - @routes_to_limit[id].bytes)
    else panic("there's a limited function")
  gain_of_exit = figures[last].exit - @routes_to_limit[last].bytes

  // This is the most that a chain uses from its first limited function onward.
  var bytes = figures[last].exit
  for id in limited {
    bytes += round_count(functions, id, last) * @routes_to_limit[id].bytes
  }

  for id in members {
    edit own = figures[id]
    var lead_in: ByteCount = 0
    if functions[id].limit is none {
      lead_in = @routes_to_limit[id].bytes
    } else {
      own.price = @routes_to_limit[id].bytes
    }

    own.bound = max(own.exit, lead_in + bytes)
    own.cover = :uncharged(lead_in + gain_of_exit)
  }

  @recursions[figures[last].group] = Recursion {
    frames: @round_frames(functions, groups, members, last),
    last,
    has_several_limits: limited.size > 1,
  }
}

fn Charges.route_to_limit(
  self,
  functions: [Function],
  groups: graph.Components,
  id: FunctionId,
) -> Route {
  var best = Route {}
  for call in functions[id].calls {
    if groups.labels[call.callee] != groups.labels[id] { continue }
    is_limited = functions[call.callee].limit is not none
    best.consider(call, if is_limited { 0 } else { @routes_to_limit[call.callee].bytes })
  }

  best
}

// The frames of a group's rounds. Each function has one, however many rounds go through it.
fn Charges.round_frames(
  self,
  functions: [Function],
  groups: graph.Components,
  members: [u32],
  last: FunctionId,
) -> List<Frame> {
  // In reverse, a function comes after all those whose rounds go on through it.
  var counts = Map<FunctionId, Size>()
  for id in reverse members {
    times = round_count(functions, id, last) + (counts.get(id) else 0)
    if times == 0 { continue }
    counts[id] = times
    call = @routes_to_limit[id].call else continue
    if functions[call.callee].limit is none { counts.get_or_insert(call.callee, 0) += times }
  }

  // Callers tend to be printed first: this is the order of a depth-first search, and from each
  // function with a limit, the calls are followed until they meet a frame that's listed already.
  var frames = List<Frame>()
  for start in reverse groups.members(groups.labels[last]) {
    if functions[start].limit is none { continue }
    var id: FunctionId = start
    while counts.swap_remove(id) is some(times) and @routes_to_limit[id].call is some(call) {
      frames.push(Frame { size: call.held, times, use: :calling(id, call) })
      id = call.callee
    }
  }

  frames
}

// How many rounds start from a function, in a group whose exit is from `last`.
fn round_count(functions: [Function], id: FunctionId, last: FunctionId) -> Size {
  limit = functions[id].limit else return 0
  if id == last { limit - 1 } else { limit }
}

// Adds the lead-in and the rounds of a chain that enters a group here, if going straight to an exit
// would be lighter. Returns the function whose exit comes next.
pub fn Charges.add_frames(
  self,
  functions: [Function],
  figures: [Figures],
  entered: FunctionId,
  edit chain: Chain,
) -> FunctionId {
  if figures[entered].bound == figures[entered].exit { return entered }

  recursion = @recursions[figures[entered].group]
  if recursion.has_several_limits {
    chain.push(Frame { size: 0, use: :warning_of_limits(entered) })
  }

  var id = entered
  while functions[id].limit is none {
    call =
      @routes_to_limit[id].call else panic("a recursion's functions all lead to one with a limit")
    chain.push(Frame { size: call.held, use: :calling(id, call) })
    id = call.callee
  }

  for frame in recursion.frames { chain.push(frame) }
  recursion.last
}
