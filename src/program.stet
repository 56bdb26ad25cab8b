// What the machine code says about each function: how deep its own frame gets, and what it calls.
import graph
import ./isa { Address, return_address_size }
import ./trail { Trail }

// A position in a list of functions.
pub type FunctionId = Size

// The most times that a function appears in one call chain. A 32-bit stack can't hold more.
pub const max_limit = 0xffff_ffff
pub type Limit = Int where 1 <= it <= max_limit

// An amount of stack that the engineer states. It has room for a return address at least.
pub const max_stated_bytes = 0xffff_ffff
pub type StatedBytes = Int where return_address_size <= it <= max_stated_bytes

// What the engineer says about the code, which is taken on trust.
pub data Hints {
  // Where each indirect call or jump can go. No list is empty.
  targets: Map<Address, List<Address>> = Map(),
  limits: Map<Address, Limit> = Map(),
  assumed: Map<Address, Assumption> = Map(),
}

// `bytes` is the most that a function uses, with all that it calls.
pub data Assumption { bytes: StatedBytes, may_return: Bool }

pub data Program { functions: List<Function>, ids: Map<Address, FunctionId>, trail: Trail }

// A frame's size includes its return address. An assumed function is one frame, with no calls.
pub data Function {
  entry: Address,
  peak: Size,        // the largest that its frame gets
  peak_at: Address,  // the instruction that makes it so
  limit: Limit? = none,
  calls: List<Call> = [],
  problems: List<Problem> = [],
}

// `held` is the size of the caller's frame while the callee runs. A tail call holds nothing, since
// the callee takes over the return address.
pub data Call { site: Address, callee: FunctionId, held: Size }

// It has a node for each function, and an edge for each call or tail call.
pub fn call_graph(functions: [Function]) -> graph.Graph {
  graph.Graph.of(functions, (edges, function) => {
    for call in function.calls { edges.add(call.callee) }
  })
}

// A reason that a function has no bound.
pub data Problem { site: Address, kind: ProblemKind }

pub table ProblemKind | explanation: Str {
  no_limit            | "a recursive call has no limit"
  no_targets          | "an indirect call or jump has no target list"
  illegal             | "the word isn't an instruction"
  no_destination      | "it goes on at an address that's unaligned or outside the image"
  stack_pointer_set   | "the stack pointer is set from a register"
  uneven_depth        | "two paths meet with different amounts on the stack"
  pops_return_address | "it pops more than it pushed"
  leaves_frame        | "it returns or tail-calls without popping all that it pushed"
}
