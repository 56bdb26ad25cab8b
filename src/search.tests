fn chosen_of(sizes: [Size]) -> List<u32> {
  choose(List.filled_by(sizes.size, i => Candidate { group: u32(i), size: sizes[i] }))
    .keys()
    .sorted()
}

test "every recursion is searched if their sizes add up to 20,000,000" {
  expect chosen_of(List.filled(20, Size(1_000_000))).size == 20
}

test "past that, as few as can be are left out, wherever the small ones come" {
  var sizes = List.filled(20, Size(1_000_000))
  for _ in 0..3 { sizes.insert(each(0, 10, 20), 8) }
  chosen = chosen_of(sizes)
  expect chosen.size == 22 and chosen.count(group => sizes[group] == 8) == 3
}
