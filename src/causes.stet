// Works out which functions have no bound, and why.
import graph
import ./program { Function, FunctionId, Problem }

// A function has a problem itself, or this callee is the nearest to one.
type Cause = own_problem | callee(FunctionId)

// Only the functions that have no bound are here.
pub type Causes { by_function: Map<FunctionId, Cause> }

// Gives a problem to each function on a cycle of calls that meets no limit. `cycles` are the
// components of the calls that count against none.
pub fn report_recursion(edit functions: [Function], cycles: graph.Components) {
  for id, edit function in functions {
    cycle = cycles.labels[id]
    call = function.calls.first_where(it => cycles.labels[it.callee] == cycle) else continue

    // A function with a limit is on no cycle, even if it calls itself.
    if function.limit is none {
      function.problems.push(Problem { site: call.site, kind: :no_limit })
    }
  }
}

// Searches back from all the problems at once, so a function comes after its nearest callees.
pub fn Causes.new(functions: [Function], calls: graph.Graph) -> Causes {
  troubled =
    List.filled_by(functions.size, id => id).filter(id => not functions[id].problems.is_empty())
  var causes = Map<FunctionId, Cause>(), distances = List.filled(functions.size, Int.max_value())

  // allow(slow-guard): it's checked once, for the whole program.
  for id in calls.reversed().reachable(troubled) {
    if not functions[id].problems.is_empty() {
      (causes[id], distances[id]) = (:own_problem, 0)
      continue
    }

    nearest = calls.successors(id).min_by(callee => distances[callee])
      else panic("the search came from a callee")
    (causes[id], distances[id]) = (:callee(nearest), distances[nearest] + 1)
  }

  Causes { by_function: causes }
}

pub fn Causes.is_empty(self) -> Bool { @by_function.is_empty() }

pub fn Causes.has(self, id: FunctionId) -> Bool { @by_function.has(id) }

pub fn Causes.path_to_problem(self, start: FunctionId) -> List<FunctionId> {
  var path: List<FunctionId> = [start], id = start
  while @by_function[id] is :callee(next) {
    path.push(next)
    id = next
  }

  path
}
