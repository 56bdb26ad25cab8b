// Finds the heaviest call chain that keeps all of a recursion's limits at once.
//
// A chain is a series of rounds, each as far as the next function that has a limit, and then an
// exit. How it can go on from such a function depends only on how often each of them may still
// appear. That's its budget, which is one number with a digit for each, as tables.stet explains.
// The search goes through every budget, from the smallest up.
import ./certificate { Figures, Round, Table }
import ./chain { ByteCount, Chain, Frame }
import ./program { Call, Function, FunctionId }

// README.md gives these figures, for one recursion and for all those of a run.
const max_size = 1_000_000
const max_total_size = 20_000_000

// A recursion that could be searched.
pub data Candidate { group: u32, size: Size }

// Returns the groups to search. The smallest go first, which leaves out as few as can be.
pub fn choose(candidates: [Candidate]) -> Set<u32> {
  var chosen = Set<u32>(), room = max_total_size
  for candidate in candidates.sorted_by(it => it.size) {
    if candidate.size > room { break }
    room -= candidate.size
    _ = chosen.add(candidate.group)
  }

  chosen
}

// Returns none for a recursion that can't be searched: it has no second limit, or is too large.
pub fn size_to_search(functions: [Function], members: [u32]) -> Size? {
  var size = members.size, limit_count = 0
  for id in members {
    limit = functions[id].limit else continue
    if size > max_size / (limit + 1) { return none }
    size *= limit + 1
    limit_count += 1
  }

  if limit_count > 1 { size } else { none }
}

// A chain goes from one function to this limited one so many times.
data Leg { from: FunctionId, to: FunctionId, times: Size }

// A chain's legs, in the order in which it first takes them, and the function whose exit it takes.
data Tour { legs: List<Leg>, last: FunctionId }

pub type Search {
  // The heaviest chain from each function with a limit. It may be far longer than what's printed of
  // it, so it's only traced once.
  tours: Map<FunctionId, Tour> = Map(),

  // For each other function, where the heaviest chain first meets a limit, if it does.
  lead_ins: Map<FunctionId, FunctionId> = Map(),
}

pub fn Search.new() -> Search { Search {} }

// Completes the figures of one recursion, which have their exits so far. Each member comes after
// its callees that have no limit.
pub fn Search.add(edit self, functions: [Function], members: [u32], edit figures: [Figures]) {
  var draft = Draft {
    rows: Map.of(members, id => (FunctionId(id), Row { exit: figures[id].exit })),
  }

  for id in members { draft.rows[id].rounds = draft.rounds_from(functions, id) }
  full_budget = draft.fill_in(functions)

  ways = members.map(id => draft.heaviest_way(id, full_budget))
  for i, id in members {
    if functions[id].limit is not none {
      @tours[id] = draft.trace(id, full_budget)
    } else if ways[i].next is some(limited) {
      @lead_ins[id] = limited
    }
  }

  for i, id in members {
    row = draft.rows.swap_remove(id) else panic("each function has a row")
    table = Table { rounds: take row.rounds, heaviest: take row.heaviest }
    edit own = figures[id]
    (own.bound, own.price) = (ways[i].bytes, row.price)
    own.cover = :table(Frozen.of(table))
  }
}

// How often a chain makes each of a function's calls, in the order in which it first makes them.
type Tally = Map<(FunctionId, Call), Size>

// Adds one frame for each call that the heaviest chain from here makes inside its recursion, even
// on its way to the exit. Returns the last function of the recursion that it's in.
pub fn Search.add_frames(
  self,
  figures: [Figures],
  exit_calls: [Call?],
  entered: FunctionId,
  edit chain: Chain,
) -> FunctionId {
  var tally = Tally(), id = entered
  if @lead_ins.get(id) is some(limited) {
    count_calls(figures, Leg { from: id, to: limited, times: 1 }, edit tally)
    id = limited
  }

  if @tours.get(id) is some(tour) {
    for leg in tour.legs { count_calls(figures, leg, edit tally) }
    id = tour.last
  }

  while exit_calls[id] is some(call) and figures[call.callee].group == figures[id].group {
    tally.get_or_insert((id, call), 0) += 1
    id = call.callee
  }

  for (caller, call), times in tally {
    chain.push(Frame { size: call.held, times, use: :calling(caller, call) })
  }

  id
}

fn count_calls(figures: [Figures], leg: Leg, edit tally: Tally) {
  var id = leg.from
  loop {
    :table(table) = figures[id].cover else panic("each function that was searched has a table")
    round = table.rounds.first_where(it => it.to == leg.to)
      else panic("a round goes on from each of its functions")
    tally.get_or_insert((id, round.call), 0) += leg.times
    id = round.call.callee
    if id == leg.to { return }
  }
}

// The recursion that's being searched.
type Draft { rows: Map<FunctionId, Row> }

data Row {
  exit: ByteCount,
  price: Size = 0,  // the place value of its digit
  rounds: List<Round> = [],
  heaviest: List<ByteCount> = [],  // by budget
}

// The most that a chain uses, and where its first round goes, unless it takes the exit.
data Way { bytes: ByteCount, next: FunctionId? = none }

// The heaviest round to each function with a limit that this one gets to without meeting another.
fn Draft.rounds_from(self, functions: [Function], id: FunctionId) -> List<Round> {
  var rounds = List<Round>()
  for call in functions[id].calls {
    callee = @rows.get(call.callee) else continue
    if functions[call.callee].limit is not none {
      keep_heaviest(edit rounds, Round { to: call.callee, bytes: call.held, call })
      continue
    }

    for rest in callee.rounds {
      keep_heaviest(edit rounds, Round { to: rest.to, bytes: call.held + rest.bytes, call })
    }
  }

  rounds
}

fn keep_heaviest(edit rounds: List<Round>, round: Round) {
  at = rounds.find_where(it => it.to == round.to) else return rounds.push(round)
  if round.bytes > rounds[at].bytes { rounds[at] = round }
}

// Returns the largest budget, in which each function may appear as often as its limit allows.
fn Draft.fill_in(edit self, functions: [Function]) -> Size {
  // The check wants the digits in this order.
  limited = @rows.filter_map((id, _) => functions[id].limit.map(limit => (id, limit))).sorted()
  var budget_count = 1
  for (id, limit) in limited {
    @rows[id].price = budget_count
    budget_count *= limit + 1
  }

  // Where a function may not appear, its entry stays 0. So a round to it is never taken, since that
  // holds no more than the exit does.
  for (id, _) in limited { @rows[id].heaviest = List.filled(budget_count, ByteCount(0)) }
  for budget in 0..budget_count {
    for (id, limit) in limited {
      if certificate.includes(budget, @rows[id].price, limit) {
        @rows[id].heaviest[budget] = @heaviest_way(id, budget).bytes
      }
    }
  }

  budget_count - 1
}

fn Draft.heaviest_way(self, id: FunctionId, budget: Size) -> Way {
  row = @rows[id]
  var best = Way { bytes: row.exit }
  for round in row.rounds {
    bytes = round.bytes + @rows[round.to].heaviest[budget - row.price]
    if bytes > best.bytes { best = Way { bytes, next: round.to } }
  }

  best
}

fn Draft.trace(self, start: FunctionId, full_budget: Size) -> Tour {
  var counts = Map<(FunctionId, FunctionId), Size>(), id = start, budget = full_budget
  while @heaviest_way(id, budget).next is some(next) {
    counts.get_or_insert((id, next), 0) += 1
    budget -= @rows[id].price
    id = next
  }

  Tour { legs: counts.map(((from, to), times) => Leg { from, to, times }), last: id }
}
