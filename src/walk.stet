// Follows every path through every function that can be reached, visiting each of a function's
// instructions once.
//
// The code after a call is only followed once the callee is known to return, because what comes
// after a call that never returns may be data, or another function. So functions are walked side by
// side, from a list of work, and nothing here is recursive.
part workload

import ./isa { Address, Image, Target, return_address_size, word_size }
import ./program { Call, Function, FunctionId, Hints, Problem, ProblemKind, Program }
import ./trail { Trail, Visit, unvisited, visit_count }

// README.md gives this figure, and says how code is counted.
const max_code_to_follow = 20_000_000

// Code is followed again for each function that runs into it, so even a small image can have more
// than there's memory for.
pub data TooMuchCode {}

// A place in a function, and the size of its frame on getting there.
data Position { function: FunctionId, address: Address, depth: Size }

type Work = follow(Position) | resume_after(Position) | mark_returning(FunctionId)

// Until a function is known to return, this holds the work that has to wait for that.
type Return = not_seen(List<Work>) | seen

type Walk {
  image: read Image,
  hints: read Hints,
  functions: List<Function> = [],
  returns: List<Return> = [],
  ids: Map<Address, FunctionId> = Map(),
  work: List<Work> = [],
  trail: Trail,

  // How much more code may be followed. The walk fails as soon as this is negative.
  room: Int,
  max_code: ProofOnly<Int>,

  // Many paths can run into the same problem, but it's only listed once.
  reported: Set<(FunctionId, Problem)> = Set(),
}
  // These are why no image can make a walk panic.
  claim @returns.size == @functions.size and @ids.size == @functions.size
  claim every _, id in @ids { id < @functions.size }
  claim @trail.first_visits.size == @image.bytes.size / word_size
  claim every work in @work { is_sound(@image, @functions.size, visit_count(@trail), work) }
  claim every state in @returns {
    if state is :not_seen(waiting) {
      every work in waiting { is_sound(@image, @functions.size, visit_count(@trail), work) }
    }
  }

  // The room that's left agrees with the trail, so no visit goes uncounted.
  claim @room == @max_code - code_followed(@image, @hints, @trail)
  claim every method {
    @functions.size >= old @functions.size
      and visit_count(@trail) >= visit_count(old @trail)
      and @image == old @image
      and identical(@hints, old @hints)
      and @max_code == old @max_code
      and if succeeds and old @room >= 0 { @room >= 0 }
  }

// The work is for a real function and word. A frame only grows at a first visit, so it can't
// overflow.
spec fn is_sound(image: Image, function_count: Int, visits: Int, work: Work) -> Bool {
  match work {
    :follow(it) | :resume_after(it) => it.function < function_count
      and image.has_word(it.address)
      and return_address_size <= it.depth <= return_address_size + 0xffff * visits
    :mark_returning(function) => function < function_count
  }
}

spec fn can_do(walk: Walk, work: Work) -> Bool {
  is_sound(walk.image, walk.functions.size, visit_count(walk.trail), work)
}

// Returns the functions that can be reached from the entries.
pub fn find_functions(
  image: Image,
  entries: [Address],
  hints: Hints = Hints {},
  max_code: Size = max_code_to_follow,
) -> Program {
  require entries.all(entry => image.has_word(entry))
  claim never panics except [too_many_calls]
  claim if succeeds { code_followed(image, hints, result.trail) <= max_code }

  first_visits = List.filled(image.bytes.size / word_size, unvisited)
  var walk = Walk {
    image,
    hints,
    trail: Trail { first_visits },
    room: max_code,
    max_code: proof_only(max_code),
  }

  for entry in entries { _ = walk.function_at(entry) }
  while walk.work.pop() is some(next) {
    match next {
      :follow(position) => walk.follow(position)
      :resume_after(call) => walk.jump_to(call, call.address + word_size)
      :mark_returning(function) => walk.mark_returning(function)
    }
  }

  walk.trail.returns = walk.returns.map(it => it is :seen)
  Program { functions: take walk.functions, ids: take walk.ids, trail: take walk.trail }
}

// Returns the function that starts here, and plans to walk it if it's new and isn't assumed.
fn Walk.function_at(edit self, entry: Address) -> FunctionId {
  proved require @image.has_word(entry)
  claim result < @functions.size

  id = @ids.get_or_insert(entry, @functions.size)
  if id < @functions.size { return id }

  (limit, assumed) = (@hints.limits.get(entry), @hints.assumed.get(entry))
  peak = assumed?.bytes else return_address_size
  @functions.push(Function { entry, peak, peak_at: entry, limit })
  @returns.push(if assumed?.may_return == true { :seen } else { :not_seen([]) })
  if assumed is none {
    @work.push(:follow(Position { function: id, address: entry, depth: return_address_size }))
  }

  id
}

// Follows straight-line code until it ends, or joins a path that has been followed.
fn Walk.follow(edit self, start: Position) {
  proved require can_do(self, :follow(start)), @room >= 0

  var here = start
  while @is_first_visit(here) {
    invariant can_do(self, :follow(here)) and @room >= 0

    instruction = @image.fetch(here.address) else return @report(here, :illegal)
    match instruction {
      :work => {}
      :grow(size) => {
        here.depth += size
        edit function = @functions[here.function]
        if here.depth > function.peak {
          (function.peak, function.peak_at) = (here.depth, here.address)
        }
      }
      :shrink(size) => {
        if here.depth - size < return_address_size { return @report(here, :pops_return_address) }
        here.depth -= size
      }
      :set_stack_pointer => return @report(here, :stack_pointer_set)
      :branch(destination) => @jump_to(here, destination)
      :jump(target) => return @jump(here, target)
      :call(target) => return @call(here, target, here.depth, :resume_after(here))
      :tail_call(target) => return @tail_call(here, target)
      :ret => return if @has_empty_frame(here) { @mark_returning(here.function) }
      :halt => return
    }

    if not @can_reach(here, here.address + word_size) { return }
    here.address += word_size
  }
}

// Records a visit. If it's not the first, it has to find the stack as the first one did.
fn Walk.is_first_visit(edit self, here: Position) -> Bool {
  proved require can_do(self, :follow(here)), @room >= 0
  claim if succeeds and result { visit_count(@trail) > visit_count(old @trail) }

  visit = Visit {
    function: u32(here.function),
    calls_before: u32.of(@functions[here.function].calls.size) else too_many_calls(),
    depth: here.depth,
  }

  spec before = @trail
  if @trail.record(here.address, visit) is some(earlier) {
    if earlier.depth != here.depth { @report(here, :uneven_depth) }
    return false
  }

  spec word = here.address / word_size
  prove code_followed(@image, @hints, @trail)
      == code_followed(@image, @hints, before) + code_at(@image, @hints, here.address) by {
    if before.first_visits[word].depth == 0 {
      one_more_first_visit(
        @image, @hints, before.first_visits, @trail.first_visits, word, before.first_visits.size,
      )
    }
  }

  @room -= amount_of_code(@image, @hints, here.address)
  if @room < 0 { fail TooMuchCode {} }
  true
}

// That many would take 96 GiB.
fn too_many_calls() -> never { panic("a function has 2^32 calls") }

fn Walk.jump(edit self, here: Position, target: Target) {
  proved require can_do(self, :follow(here))

  match target {
    :direct(address) => @jump_to(here, address)
    :indirect => for address in @listed_targets(here) { @jump_to(here, address) }
  }
}

fn Walk.jump_to(edit self, here: Position, address: Address) {
  proved require can_do(self, :follow(here))

  if @can_reach(here, address) { @work.push(:follow(Position { ..here, address })) }
}

fn Walk.tail_call(edit self, here: Position, target: Target) {
  proved require can_do(self, :follow(here))

  if @has_empty_frame(here) { @call(here, target, 0, :mark_returning(here.function)) }
}

// Records a call of either kind, and the work to do if it returns.
fn Walk.call(edit self, here: Position, target: Target, held: Size, on_return: Work) {
  proved require can_do(self, :follow(here)), can_do(self, on_return)

  match target {
    :direct(entry) => @enter(here, entry, held, on_return)
    :indirect => for entry in @listed_targets(here) { @enter(here, entry, held, on_return) }
  }
}

fn Walk.enter(edit self, here: Position, entry: Address, held: Size, on_return: Work) {
  proved require can_do(self, :follow(here)), can_do(self, on_return)

  if not @can_reach(here, entry) { return }
  callee = @function_at(entry)
  @functions[here.function].calls.push(Call { site: here.address, callee, held })
  match edit @returns[callee] {
    :not_seen(waiting) => waiting.push(on_return)
    :seen => @work.push(on_return)
  }
}

fn Walk.mark_returning(edit self, function: FunctionId) {
  if replace(edit @returns[function], :seen) is :not_seen(waiting) { @work.extend(waiting) }
}

// Where the indirect instruction here can go. If nobody has said, that's a problem, and the path
// ends.
fn Walk.listed_targets(edit self, here: Position) -> List<Address> {
  if @hints.targets.get(here.address) is some(targets) { return targets }
  @report(here, :no_targets)
  []
}

// Whether only the return address is left, as it has to be to leave. If not, that's a problem.
fn Walk.has_empty_frame(edit self, here: Position) -> Bool {
  if here.depth != return_address_size { @report(here, :leaves_frame) }
  here.depth == return_address_size
}

// Whether the instruction here has somewhere to go. If not, that's a problem.
fn Walk.can_reach(edit self, here: Position, destination: Address) -> Bool {
  if not @image.has_word(destination) { @report(here, :no_destination) }
  @image.has_word(destination)
}

fn Walk.report(edit self, here: Position, kind: ProblemKind) {
  problem = Problem { site: here.address, kind }
  if @reported.add((here.function, problem)) { @functions[here.function].problems.push(problem) }
}
