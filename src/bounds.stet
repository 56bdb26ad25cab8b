// Works out the most stack that each function can use, with all that it calls.
//
// Callees are done before their callers, so each function and each call is looked at once.
import graph
import ./chain { ByteCount, Chain, Frame }
import ./program { Call, Function, FunctionId, Problem }

// The heaviest way on from a function: its bytes, and the call that it starts with, if any.
data Route { bytes: ByteCount = 0, call: Call? = none }

pub type Bounds {
  pub readonly functions: List<Function>,
  calls: graph.Graph,
  is_unknown: List<Bool>,
  routes: List<Route>,
}

pub fn solve(take functions: List<Function>) -> Bounds {
  calls = graph.Graph.of(functions, (edges, function) => {
    for call in function.calls { edges.add(call.callee) }
  })

  groups = calls.strongly_connected_components()
  report_recursion(edit functions, groups)
  is_unknown = calls.ancestors(functions.map(function => not function.problems.is_empty()))
  var bounds = Bounds {
    routes: List.filled(functions.size, Route {}),
    functions,
    calls,
    is_unknown,
  }

  for id in groups.order {
    if not bounds.is_unknown[id] { bounds.routes[id] = bounds.heaviest_route(id) }
  }

  bounds
}

fn report_recursion(edit functions: [Function], cycles: graph.Components) {
  for id, edit function in functions {
    if function.calls.first_where(call => cycles.labels[call.callee] == cycles.labels[id])
        is some(call) {
      function.problems.push(Problem { site: call.site, kind: :no_limit })
    }
  }
}

fn Bounds.heaviest_route(self, id: FunctionId) -> Route {
  var best = Route { bytes: @functions[id].peak }
  for call in @functions[id].calls {
    bytes = call.held + @routes[call.callee].bytes
    if bytes > best.bytes { best = Route { bytes, call } }
  }

  best
}

// The most bytes that a call of this function can use, or none if that's unknown.
pub fn Bounds.of(self, id: FunctionId) -> ByteCount? {
  if @is_unknown[id] { none } else { @routes[id].bytes }
}

// Adds the frames that are responsible for a function's bound.
pub fn Bounds.add_frames(self, start: FunctionId, edit chain: Chain) {
  require @of(start) is not none

  var id = start
  while @routes[id].call is some(call) {
    chain.push(Frame { size: call.held, use: :calling(id, call) })
    id = call.callee
  }

  chain.push(Frame { size: @functions[id].peak, use: :at_peak(id) })
}

// The shortest series of calls from a function with no bound to one that has a problem itself.
pub fn Bounds.path_to_problem(self, start: FunctionId) -> List<FunctionId> {
  require @of(start) is none

  if not @functions[start].problems.is_empty() { return [start] }
  path = @calls.shortest_path(start, id => not @functions[id].problems.is_empty())
  (path else panic("an unknown function leads to a problem")).map(id => FunctionId(id))
}
