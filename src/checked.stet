// Each function's bound, once the walk and the solver have both passed their checks.
import ./bounds { Bounds }
import ./chain { ByteCount }
import ./coverage { Findings }
import ./isa { Address, Image }
import ./machine
import ./program { FunctionId, Hints }
import ./walk

pub type CheckedBounds {
  pub readonly image: ProofOnly<Image>,
  pub readonly hints: ProofOnly<Hints>,
  pub readonly bounds: Bounds,
  ids: Map<Address, FunctionId>,
}
  // No path from a function with a bound goes wrong, or uses more while it keeps to the limits.
  claim @bounds.figures.size == @bounds.functions.size and every id, own in @bounds.figures {
    if own.is_known {
      own.bound >= 0 and machine.is_bound(@image, @hints, @bounds.functions[id].entry, own.bound)
    }
  }

// Bounds every function that can be reached from the entries.
pub fn CheckedBounds.new(image: Image, entries: [Address], hints: Hints) -> CheckedBounds {
  claim if succeeds { result.image == image and identical(result.hints, hints) }

  found = walk.find_functions(image, entries, hints)
  solved = bounds.solve(take found.functions)
  findings = Findings {
    image,
    hints,
    functions: solved.functions,
    ids: found.ids,
    trail: found.trail,
  }

  if not findings.cover_every_path() { panic("the walk missed a path") }
  prove every id, own in solved.figures {
    if own.is_known {
      machine.is_bound(image, hints, solved.functions[id].entry, own.bound)
    }
  } by {
    coverage.bound_holds(findings, solved.figures, id)
  }

  CheckedBounds {
    image: proof_only(image),
    hints: proof_only(hints),
    bounds: solved,
    ids: take found.ids,
  }
}

// The bound of the function that starts here, or none if it's unknown.
pub spec fn bound_at(checked: CheckedBounds, entry: Address) -> ByteCount? {
  id = checked.ids.get(entry) else return none
  own = checked.bounds.figures.get(id) else return none
  if own.is_known and checked.bounds.functions.get(id)?.entry == entry { own.bound } else { none }
}

pub fn CheckedBounds.id_of(self, entry: Address) -> FunctionId {
  claim result < @bounds.functions.size and @bounds.functions[result].entry == entry
  claim @bounds.of(result) == bound_at(self, entry)

  if @ids.get(entry) is some(id) and @bounds.functions[id].entry == entry { return id }
  panic("every task and handler was walked")
}
