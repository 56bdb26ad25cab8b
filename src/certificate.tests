// `main` calls `even`, which has a limit of 2 and calls `odd`. That has a limit of 1, and calls
// `even` again by way of `relay`.
fn example_functions() -> List<Function> {
  [(4, 1, 0), (10, 2, 2), (20, 3, 1), (5, 1, 0)].map(((held, callee, limit)) => Function {
    entry: 0,
    peak: held,
    peak_at: 0,
    limit: Limit.of(limit),
    calls: [Call { site: 0, callee, held }],
  })
}

// A charge is the appearances of `even`, and three times those of `odd`.
fn example_tables() -> List<Table> {
  call = Call { site: 0, callee: 0, held: 0 }
  [
    Table { rounds: [Round { to: 2, bytes: 10, call }], heaviest: [0, 10, 10, 0, 35, 45] },
    Table { rounds: [Round { to: 1, bytes: 25, call }], heaviest: [0, 0, 0, 25, 35, 35] },
    Table { rounds: [Round { to: 1, bytes: 5, call }] },
  ]
}

fn example_figures(tables: [Table] = example_tables()) -> List<Figures> {
  main = Figures { is_known: true, group: 0, bound: 49, price: 0, exit: 49, cover: :uncharged(0) }
  member = Figures { ..main, group: 1 }
  [
    main,
    Figures { ..member, bound: 45, price: 1, exit: 10, cover: :table(Frozen.of(tables[0])) },
    Figures { ..member, bound: 35, price: 3, exit: 25, cover: :table(Frozen.of(tables[1])) },
    Figures { ..member, bound: 50, price: 0, exit: 5, cover: :table(Frozen.of(tables[2])) },
  ]
}

test "tables that cover every chain within the limits pass" {
  expect check(example_functions(), example_figures())
}

test "the check refuses a table that's a byte too low anywhere, or leaves something out" {
  var tables = example_tables()
  match each(0..5) {
    0 => tables[0].heaviest[each(1, 2, 4, 5)] -= 1
    1 => tables[1].heaviest[each(3, 4, 5)] -= 1
    2 => tables[each(0..3)].rounds[0].bytes -= 1
    3 => tables[each(0..3)].rounds.clear()
    else => tables[each(0..2)].heaviest.truncate(5)
  }

  expect not check(example_functions(), example_figures(tables))
}

test "the check refuses tables with too low a bound, or for other prices or limits" {
  var functions = example_functions(), figures = example_figures()
  match each(0..4) {
    0 => figures[each(0..4)].bound -= 1
    1 => figures[2].price = 2
    2 => figures[each(1..4)].cover = :uncharged(0)
    else => functions[each(1, 2)].limit = 3
  }

  expect not check(functions, figures)
}
