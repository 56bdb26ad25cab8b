// What a walk leaves behind: the instructions that each function got to, and which functions
// return.
import ./isa { Address, word_size }

// A function's first visit to an instruction, and the size of its frame on getting there. If the
// instruction calls anything, those calls come after `calls_before` others in the function's list.
pub data Visit { function: u32, calls_before: u32, depth: Size }

pub const unvisited = Visit { function: 0, calls_before: 0, depth: 0 }

pub data Trail {
  // Nearly every instruction is in just one function, so the first to reach it has a slot for its
  // word. Any other that jumps into the same code uses the map.
  first_visits: List<Visit>,
  later_visits: Map<(u32, u32), Visit> = Map(),

  // For each function, whether it has a path that returns.
  returns: List<Bool> = [],
}

pub spec fn visit_count(trail: Trail) -> Int {
  trail.first_visits.count(visit => visit.depth > 0) + trail.later_visits.size
}

pub fn Trail.visit(self, function: u32, address: Address) -> Visit? {
  first = try @first_visits.get(address / word_size)
  if first.depth == 0 { return none }
  if first.function == function { first } else { @later_visits.get((function, u32(address))) }
}

// Records a visit, unless the function has been here already. Then it returns that earlier one.
pub fn Trail.record(edit self, address: Address, visit: Visit) -> Visit? {
  proved require visit.depth > 0
  claim visit_count(self) == visit_count(old self) + if result is none { 1 } else { 0 }

  edit first = @first_visits[address / word_size]
  if first.depth == 0 {
    first = visit
    return none
  }

  if first.function == visit.function { return first }
  count = @later_visits.size
  stored = copy @later_visits.get_or_insert((visit.function, u32(address)), visit)
  if @later_visits.size > count { none } else { stored }
}
