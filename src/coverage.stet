// A check that the frames and calls which a walk found cover every path through the machine code.
//
// It looks at each visited instruction by itself, and asks whether all that can come next was
// visited too. It trusts nothing about how the walk went, so the walk can be changed freely.
// safety.stet proves that this is enough.
part safety

import parallel
import ./certificate { Figures, Link }
import ./isa { Address, Image, Target, return_address_size, word_size }
import ./machine { Activation, State }
import ./program { Function, FunctionId, Hints }
import ./trail { Trail, Visit }

// The input, and what was found in it.
pub data Findings {
  image: read Image,
  hints: read Hints,
  functions: [Function],
  ids: read Map<Address, FunctionId>,
  trail: read Trail,
}

// Every function's entry passes, and so does every visit that can be looked up.
pub spec fn is_covered(found: Findings) -> Bool {
  (every id in 0..found.functions.size { found.covers_entry(id) }) and every id: u32 {
    every address: Address {
      if address % word_size == 0 and found.trail.visit(id, address) is some(visit) {
        found.covers_visit(id, address, visit)
      }
    }
  }
}

pub fn Findings.cover_every_path(self) -> Bool {
  claim if result { is_covered(self) }
  claim never panics

  all_pass(@functions.size, id => @covers_entry(id))
    and all_pass(@trail.first_visits.size, word => {
      visit = @trail.first_visits[word]
      visit.depth == 0 or @covers_visit(visit.function, word * word_size, visit)
    })
    and all_pass(@trail.later_visits.size, index => {
      (id, address) = @trail.later_visits.key_at(index)
      @covers_visit(id, address, @trail.later_visits.value_at(index))
    })
}

// On one core, the check would take about as long as the walk.
inline fn all_pass(count: Size, passes: pure fn(Int) -> Bool) -> Bool {
  not parallel.filled_by(count, passes).has(false)
}

// The function is the only one that starts at its address, has the limit that it was given, and was
// walked from its start. If it's assumed, it has to be charged in full instead, and return if it
// may.
fn Findings.covers_entry(self, id: FunctionId) -> Bool {
  function = @functions.get(id) else return false
  @ids.get(function.entry) == id
    and function.limit == @hints.limits.get(function.entry)
    and if @hints.assumed.get(function.entry) is some(assumed) {
      function.peak >= assumed.bytes and (@returns(id) or not assumed.may_return)
    } else {
      @reaches(id, function.entry, return_address_size)
    }
}

// A function with a problem gets no bound, so nothing more is asked of it.
fn Findings.covers_visit(self, id: FunctionId, address: Int, visit: Visit) -> Bool {
  function = @functions.get(id) else return false
  if not function.problems.is_empty() { return true }

  site = Address.of(address) else return false
  instruction = @image.fetch(site) else return false
  (next, depth) = (site + word_size, visit.depth)
  return_address_size <= depth <= function.peak and match instruction {
    :work => @reaches(id, next, depth)
    :grow(size) => @reaches(id, next, depth + size)
    :shrink(size) => @reaches(id, next, depth - size)
    :set_stack_pointer => false
    :branch(destination) => @reaches(id, next, depth) and @reaches(id, destination, depth)
    :jump(target) => @each_destination(site, target, (_, to) => @reaches(id, to, depth))
    :call(target) => @each_destination(site, target, (index, entry) => {
      callee = @listed_callee(function, visit.calls_before + index, entry, depth) else return false
      not @returns(callee) or @reaches(id, next, depth)
    })
    :tail_call(target) => depth == return_address_size
      and @each_destination(site, target, (index, entry) => {
        callee = @listed_callee(function, visit.calls_before + index, entry, 0) else return false
        not @returns(callee) or @returns(id)
      })
    :ret => depth == return_address_size and @returns(id)
    :halt => true
  }
}

// Whether it's known where the instruction can go, and each of those places passes the test.
inline fn Findings.each_destination(
  self,
  site: Address,
  target: Target,
  passes: fn(Size, Address) -> Bool,
) -> Bool {
  if target is :direct(address) { return passes(0, address) }
  listed = @hints.targets.get(site) else return false
  for index, address in listed {
    if not passes(index, address) { return false }
  }

  not listed.is_empty()
}

// The callee of the caller's call at this position, if it starts at `entry` and the call holds so
// much.
fn Findings.listed_callee(
  self,
  caller: Function,
  position: Int,
  entry: Address,
  held: Size,
) -> FunctionId? {
  call = try caller.calls.get(position)
  if call.held == held and @functions.get(call.callee)?.entry == entry { call.callee } else { none }
}

// Whether the walk took the function to this instruction, with a frame of this size.
inline fn Findings.reaches(self, id: FunctionId, address: Int, depth: Int) -> Bool {
  function = u32.of(id) else return false
  @image.has_word(address) and @trail.visit(function, address)?.depth == depth
}

fn Findings.returns(self, id: FunctionId) -> Bool { @trail.returns.get(id) == true }
