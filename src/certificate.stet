// A check of the solver's figures, and the proof that no call chain can exceed a bound that passes.
//
// The check looks at each function and each call by itself, and trusts nothing about how the
// figures were found, not even that the groups are right. So the solver can be changed freely.
part tables

import ./chain { ByteCount }
import ./program { Call, Function, FunctionId, Limit }

// What the solver says about one function. If it isn't known, the other figures aren't used.
pub data Figures {
  is_known: Bool,
  group: Size,
  bound: ByteCount,

  // What a chain is charged each time that this function appears in it. Only a function with a
  // limit has a price. It's in bytes, unless the function has a table. Then it's a place value, as
  // tables.stet explains.
  price: ByteCount,

  // A chain from here uses at most `exit`, or else what `cover` allows for its charges in this
  // group.
  exit: ByteCount,
  cover: Cover,
}

pub type Cover =
  | uncharged(ByteCount)  // so many bytes, plus the charges
  | table(Frozen<Table>)  // what a search found for that charge

// One function's frame in a chain that could really happen.
pub data Link { function: Size, size: Size }

// Whether each link holds what one of its calls to the next does, and the last is within its peak.
pub spec fn is_chain(functions: [Function], links: [Link]) -> Bool {
  if links.size == 0 or links[0].function >= functions.size { return false }
  first = functions[links[0].function]
  if links.size == 1 { return links[0].size <= first.peak }
  is_called = any call in first.calls {
    call.callee == links[1].function and call.held == links[0].size
  }

  is_called and is_chain(functions, links[1..])
}

pub spec fn obeys_limits(functions: [Function], links: [Link]) -> Bool {
  every id in 0..functions.size {
    if functions[id].limit is some(limit) { appearances(links, id) <= limit }
  }
}

spec fn appearances(links: [Link], id: Int) -> Int { links.count(link => link.function == id) }

// No chain uses more than the bound of its first function, or runs into a problem.
pub proof fn no_chain_exceeds_its_bound(functions: [Function], figures: [Figures], links: [Link]) {
  require is_certificate(functions, figures)
  require is_chain(functions, links), obeys_limits(functions, links)
  require figures[links[0].function].is_known

  claim links.sum(link => link.size) <= figures[links[0].function].bound
  claim every link in links {
    link.function < functions.size and functions[link.function].problems.size == 0
  }

  chain_fits(functions, figures, links)
  chain_has_no_problem(functions, figures, links)
}

// Whether each known function's figures cover its own frame and each of its calls.
pub spec fn is_certificate(functions: [Function], figures: [Figures]) -> Bool {
  figures.size == functions.size and every id in 0..functions.size {
    own = figures[id]
    is_priced(functions[id], own)
      and if own.is_known {
        covers_function(functions, figures, functions[id], own)
          and every call in functions[id].calls {
            call.callee < functions.size
              and covers_call(own, call, functions[call.callee], figures[call.callee])
          }
      }
  }
}

spec fn is_priced(function: Function, own: Figures) -> Bool {
  if function.limit is none { own.price == 0 } else { own.price >= 0 }
}

spec fn covers_function(
  functions: [Function],
  figures: [Figures],
  function: Function,
  own: Figures,
) -> Bool {
  group_allowance = allowance(functions, figures, own.group, functions.size)
  function.problems.size == 0 and function.peak <= own.exit <= own.bound and match own.cover {
    :table(table) => has_place_values(functions, figures, own.group, functions.size)
      and covers_table(figures, function, own, table.value, group_allowance)
    :uncharged(bytes) => bytes + group_allowance <= own.bound
      and (function.limit is none or own.exit <= bytes + own.price)
  }
}

spec fn covers_call(own: Figures, call: Call, callee: Function, next: Figures) -> Bool {
  if not next.is_known { return false }
  if next.group != own.group { return call.held + next.bound <= own.exit }
  (callee.limit is not none or call.held + next.exit <= own.exit)
    and match (own.cover, next.cover) {
      (:uncharged(bytes), :uncharged(next_bytes)) => call.held + next_bytes <= bytes + own.price
      (:table(table), :table(next_table)) =>
        covers_rounds(table.value, call, callee, next_table.value)
      else => false
    }
}

// The most that the limits let a chain be charged in a group, for the first `count` functions.
spec fn allowance(functions: [Function], figures: [Figures], group: Int, count: Int) -> Int {
  if count <= 0 or count > functions.size or count > figures.size { return 0 }
  last = figures[count - 1]
  share = if last.group == group { (functions[count - 1].limit else 0) * last.price } else { 0 }
  allowance(functions, figures, group, count - 1) + share
}

pub fn check(functions: [Function], figures: [Figures]) -> Bool {
  claim if result { is_certificate(functions, figures) }

  if figures.size != functions.size or figures.any(own => own.group >= figures.size) {
    return false
  }

  groups = add_up_groups(functions, figures)
  for id, function in functions {
    own = figures[id]
    if own.price < 0 or (function.limit is none and own.price != 0) { return false }
    if not own.is_known { continue }
    if not function.problems.is_empty() { return false }
    if not function.peak <= own.exit <= own.bound { return false }
    group = groups[own.group]
    match own.cover {
      :table(table) => {
        if not group.has_place_values { return false }
        if not check_table(figures, function, own, table.value, group.allowance) { return false }
      }
      :uncharged(bytes) => {
        if bytes + group.allowance > own.bound { return false }
        if function.limit is not none and own.exit > bytes + own.price { return false }
      }
    }

    if not function.calls.all(call => check_call(functions, figures, own, call)) { return false }
  }

  true
}

fn check_call(functions: [Function], figures: [Figures], own: Figures, call: Call) -> Bool {
  require figures.size == functions.size
  claim result
    == (call.callee < functions.size
      and covers_call(own, call, functions[call.callee], figures[call.callee]))

  next = figures.get(call.callee) else return false
  if not next.is_known { return false }
  if next.group != own.group { return call.held + next.bound <= own.exit }
  callee = functions[call.callee]
  (callee.limit is not none or call.held + next.exit <= own.exit)
    and match (own.cover, next.cover) {
      (:uncharged(bytes), :uncharged(next_bytes)) => call.held + next_bytes <= bytes + own.price
      (:table(table), :table(next_table)) =>
        check_rounds(table.value, call, callee, next_table.value)
      else => false
    }
}

data Group { allowance: ByteCount = 0, has_place_values: Bool = true }

fn add_up_groups(functions: [Function], figures: [Figures]) -> List<Group> {
  require figures.size == functions.size
  claim result.size == figures.size
  claim every number, group in result {
    group.allowance == allowance(functions, figures, number, functions.size)
      and group.has_place_values == has_place_values(functions, figures, number, functions.size)
  }

  var groups = List.filled(figures.size, Group {})
  for id, own in figures {
    limit = functions[id].limit else continue
    edit group = groups[own.group]
    if own.price != group.allowance + 1 { group.has_place_values = false }
    group.allowance += limit * own.price
  }

  groups
}

// What a chain is charged in a group, for the first `count` functions.
spec fn charges(figures: [Figures], links: [Link], group: Int, count: Int) -> Int {
  if links.size == 0 { return 0 }
  id = links[0].function
  is_charged = id < count and id < figures.size and figures[id].group == group
  (if is_charged { figures[id].price } else { 0 }) + charges(figures, links[1..], group, count)
}

// Counting one more function adds its price for each time that it appears.
proof fn charges_of_one_more(figures: [Figures], links: [Link], group: Int, id: Int) {
  require 0 <= id < figures.size
  claim charges(figures, links, group, id + 1)
    == charges(figures, links, group, id)
      + if figures[id].group == group { appearances(links, id) * figures[id].price } else { 0 }

  if links.size > 0 { charges_of_one_more(figures, links[1..], group, id) }
}

// A chain that obeys the limits can't be charged more than they allow.
proof fn charges_are_allowed(
  functions: [Function],
  figures: [Figures],
  links: [Link],
  group: Int,
  count: Int,
) {
  require figures.size == functions.size, 0 <= count <= functions.size
  require every id in 0..functions.size { is_priced(functions[id], figures[id]) }
  require obeys_limits(functions, links)
  claim 0 <= charges(figures, links, group, count) <= allowance(functions, figures, group, count)

  if count > 0 {
    id = count - 1
    charges_are_allowed(functions, figures, links, group, id)
    charges_of_one_more(figures, links, group, id)
  }
}

// By induction on the chain. The second claim is what carries it through a group's cycles.
proof fn chain_fits(functions: [Function], figures: [Figures], links: [Link]) {
  require is_certificate(functions, figures)
  require is_chain(functions, links), obeys_limits(functions, links)
  require figures[links[0].function].is_known

  spec id = links[0].function
  spec own = figures[id]
  spec total = links.sum(link => link.size)
  spec charge = charges(figures, links, own.group, functions.size)
  claim total <= own.bound
  claim match own.cover {
    :table(table) => if functions[id].limit is none {
      total <= own.exit or fits_a_round(figures, table.value, charge, total)
    } else {
      total <= heaviest_from(figures, id, charge)
    }
    :uncharged(bytes) =>
      total <= bytes + charge or (functions[id].limit is none and total <= own.exit)
  }

  rest = links[1..]
  charges_are_allowed(functions, figures, links, own.group, functions.size)
  if links.size > 1 { chain_fits(functions, figures, rest) }
  if own.cover is :table(table) {
    prove total <= own.exit or fits_a_round(figures, table.value, charge - own.price, total)
    if functions[id].limit is some(limit) {
      charge_shows_appearance(functions, figures, links, id)
      table_holds(
        figures,
        functions[id],
        own,
        table.value,
        allowance(functions, figures, own.group, functions.size),
        charge,
        total,
      )
    }
  }
}

proof fn chain_has_no_problem(functions: [Function], figures: [Figures], links: [Link]) {
  require is_certificate(functions, figures), is_chain(functions, links)
  require figures[links[0].function].is_known
  claim every link in links {
    link.function < functions.size and functions[link.function].problems.size == 0
  }

  if links.size > 1 { chain_has_no_problem(functions, figures, links[1..]) }
}
