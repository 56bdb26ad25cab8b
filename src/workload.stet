// Counts how much code a walk has followed.
part of walk

// What one function's first visit here adds. Targets count before they're followed, since one list
// can have millions.
fn amount_of_code(image: Image, hints: Hints, address: Address) -> Size {
  claim result == code_at(image, hints, address)

  instruction = image.fetch(address) else return 0
  if instruction.is_indirect() { 1 + (hints.targets.get(address)?.size else 0) } else { 1 }
}

// Each instruction counts once for every function that got to it, and so does each of its targets.
spec fn code_followed(image: Image, hints: Hints, trail: Trail) -> Int {
  code_of_first_visits(image, hints, trail.first_visits, trail.first_visits.size)
    + trail.later_visits.keys().sum(key => code_at(image, hints, key.1))
}

spec fn code_of_first_visits(image: Image, hints: Hints, visits: [Visit], count: Int) -> Int {
  if count <= 0 or count > visits.size { return 0 }
  word = count - 1
  code_of_first_visits(image, hints, visits, word)
    + if visits[word].depth > 0 { code_at(image, hints, word * word_size) } else { 0 }
}

spec fn code_at(image: Image, hints: Hints, address: Int) -> Int {
  opaque
  site = Address.of(address) else return 0
  instruction = image.fetch(site) else return 0
  listed = hints.targets.get(site) else return 1
  if instruction.is_indirect() { 1 + listed.size } else { 1 }
}

proof fn one_more_first_visit(
  image: Image,
  hints: Hints,
  before: [Visit],
  after: [Visit],
  word: Int,
  count: Int,
) {
  require before.size == after.size, 0 <= word < before.size, 0 <= count <= before.size
  require before[word].depth == 0 and after[word].depth > 0
  require every other in 0..before.size { other == word or before[other] == after[other] }
  claim code_of_first_visits(image, hints, after, count)
    == code_of_first_visits(image, hints, before, count)
      + if word < count { code_at(image, hints, word * word_size) } else { 0 }

  if count > 0 {
    one_more_first_visit(image, hints, before, after, word, count - 1)
  }
}
