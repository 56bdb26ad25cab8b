// The check of a recursion that was searched for its heaviest chain under several limits.
//
// There the prices aren't bytes, but place values: with limits of 9 on three functions, they're 1,
// 10 and 100. So a chain's charge has a digit for how often each function appears in it, and a
// table can give the most bytes for each charge.
part of certificate

// A way from one function to the next that has a limit. It holds at most `bytes`, and `call` is its
// first, which the check doesn't use.
pub data Round { to: FunctionId, bytes: ByteCount, call: Call }

pub data Table {
  rounds: List<Round>,

  // For each charge, the most that a chain from here uses. Only a function with a limit has these.
  heaviest: List<ByteCount> = [],
}

// Whether a charge counts at least one appearance of the function with this price and limit.
pub fn includes(charge: Size, price: Size, limit: Limit) -> Bool {
  require price > 0
  claim result == has_digit(charge, price, limit)

  charge % (price * (limit + 1)) >= price
}

spec fn has_digit(charge: Int, price: Int, limit: Int) -> Bool {
  price > 0 and limit > 0 and charge % (price * (limit + 1)) >= price
}

// Whether each price in a group is one more than all those before it can add up to, for the first
// `count` functions.
spec fn has_place_values(
  functions: [Function],
  figures: [Figures],
  group: Int,
  count: Int,
) -> Bool {
  if count <= 0 or count > functions.size or count > figures.size { return true }
  id = count - 1
  has_place_values(functions, figures, group, id)
    and if figures[id].group == group and functions[id].limit is not none {
      figures[id].price == allowance(functions, figures, group, id) + 1
    }
}

spec fn heaviest_from(figures: [Figures], id: Int, charge: Int) -> Int {
  if not 0 <= id < figures.size { return 0 }
  :table(table) = figures[id].cover else return 0
  if 0 <= charge < table.heaviest.size { table.heaviest[charge] } else { 0 }
}

// Whether every round that starts with this call is in the caller's table.
spec fn covers_rounds(table: Table, call: Call, callee: Function, next: Table) -> Bool {
  if callee.limit is not none { return lists_round(table, call.callee, call.held) }
  every round in next.rounds { lists_round(table, round.to, call.held + round.bytes) }
}

spec fn lists_round(table: Table, to: Int, bytes: Int) -> Bool {
  any round in table.rounds { round.to == to and round.bytes >= bytes }
}

fn check_rounds(table: Table, call: Call, callee: Function, next: Table) -> Bool {
  claim result == covers_rounds(table, call, callee, next)

  if callee.limit is not none { return table.has_round(call.callee, call.held) }
  next.rounds.all(round => table.has_round(round.to, call.held + round.bytes))
}

fn Table.has_round(self, to: FunctionId, bytes: ByteCount) -> Bool {
  @rounds.any(round => round.to == to and round.bytes >= bytes)
}

// Whether a function's figures cover its exit and each of its rounds, with all that can follow.
spec fn covers_table(
  figures: [Figures],
  function: Function,
  own: Figures,
  table: Table,
  group_allowance: Int,
) -> Bool {
  limit = function.limit else return every round in table.rounds {
    round.to < figures.size and round.bytes + figures[round.to].bound <= own.bound
  }

  table.heaviest.size > group_allowance and every charge, bytes in table.heaviest {
    if has_digit(charge, own.price, limit) {
      own.exit <= bytes <= own.bound and every round in table.rounds {
        round.bytes + heaviest_from(figures, round.to, charge - own.price) <= bytes
      }
    }
  }
}

fn check_table(
  figures: [Figures],
  function: Function,
  own: Figures,
  table: Table,
  group_allowance: ByteCount,
) -> Bool {
  claim if result { covers_table(figures, function, own, table, group_allowance) }

  limit = function.limit else return table.rounds.all(round => {
    figures.get(round.to) is some(next) and round.bytes + next.bound <= own.bound
  })

  if not 0 < own.price <= group_allowance < table.heaviest.size { return false }
  price = Size(own.price)
  for charge, bytes in table.heaviest {
    if not includes(charge, price, limit) { continue }
    if not own.exit <= bytes <= own.bound { return false }
    for round in table.rounds {
      next = figures.get(round.to) else return false
      :table(next_table) = next.cover else return false
      after = next_table.heaviest.get(charge - price) else return false
      if round.bytes + after > bytes { return false }
    }
  }

  true
}

// Whether one of the table's rounds, and what follows it with this charge, cover so many bytes.
spec fn fits_a_round(figures: [Figures], table: Table, charge: Int, total: Int) -> Bool {
  any round in table.rounds {
    round.to < figures.size
      and total <= round.bytes + figures[round.to].bound
      and total <= round.bytes + heaviest_from(figures, round.to, charge)
  }
}

proof fn table_holds(
  figures: [Figures],
  function: Function,
  own: Figures,
  table: Table,
  group_allowance: Int,
  charge: Int,
  total: Int,
) {
  require covers_table(figures, function, own, table, group_allowance)
  require function.limit is some(limit) and has_digit(charge, own.price, limit)
  require 0 <= charge <= group_allowance
  require total <= own.exit or fits_a_round(figures, table, charge - own.price, total)
  claim charge < table.heaviest.size and total <= table.heaviest[charge] <= own.bound
}

// The digits below a function's don't carry into it, so it shows that the function appears.
proof fn charge_shows_appearance(
  functions: [Function],
  figures: [Figures],
  links: [Link],
  id: Int,
) {
  require figures.size == functions.size, 0 <= id < functions.size
  require every other in 0..functions.size { is_priced(functions[other], figures[other]) }
  require obeys_limits(functions, links), appearances(links, id) > 0
  require has_place_values(functions, figures, figures[id].group, functions.size)

  spec own = figures[id]
  claim if functions[id].limit is some(limit) {
    has_digit(charges(figures, links, own.group, functions.size), own.price, limit)
  }

  if functions[id].limit is some(limit) {
    charges_are_allowed(functions, figures, links, own.group, id)
    charges_of_one_more(figures, links, own.group, id)
    higher_digits_drop_out(functions, figures, links, own.group, id + 1, functions.size)

    // This is the next digit's place value, and what `has_digit` divides by.
    prove allowance(functions, figures, own.group, id + 1) + 1 == own.price * (limit + 1)
  }
}

// Each later price is a multiple of the one that comes after the first `low` functions.
proof fn higher_digits_drop_out(
  functions: [Function],
  figures: [Figures],
  links: [Link],
  group: Int,
  low: Int,
  count: Int,
) {
  require figures.size == functions.size, 0 <= low <= count <= functions.size
  require every id in 0..functions.size { is_priced(functions[id], figures[id]) }
  require has_place_values(functions, figures, group, count)
  require 0 <= charges(figures, links, group, low) <= allowance(functions, figures, group, low)

  spec place = allowance(functions, figures, group, low) + 1
  claim has_place_values(functions, figures, group, low)
  claim allowance(functions, figures, group, count) >= 0
    and charges(figures, links, group, count) >= 0
  claim (allowance(functions, figures, group, count) + 1) % place == 0
  claim charges(figures, links, group, count) % place == charges(figures, links, group, low)

  if count > low {
    id = count - 1
    higher_digits_drop_out(functions, figures, links, group, low, id)
    charges_of_one_more(figures, links, group, id)
  }
}
