test "places can be filled unless some of them have too few daughters between them" {
  expect can_fill([[7, 8], [7]])
  expect not can_fill([[7, 8, 9], [7], [7]])
}

fn can_fill_by_trial(candidates: [List<ParticleId>], taken: List<ParticleId> = []) -> Bool {
  taken.size == candidates.size or candidates[taken.size].any(daughter => {
    not taken.has(daughter) and can_fill_by_trial(candidates, taken + [daughter])
  })
}

// That a shortage is always noticed isn't proved, and the search's speed depends on it.
test "four places can be filled from four daughters just when trial finds a way" {
  ids: List<ParticleId> = [0, 1, 2, 3]
  subsets = List.filled_by(16, bits => ids.filter(id => ((bits >> id) & 1) == 1))
  first = subsets[each(0..16)]
  for second in subsets {
    for third in subsets {
      for fourth in subsets {
        candidates = [first, second, third, fourth]
        expect can_fill(candidates) == can_fill_by_trial(candidates)
      }
    }
  }
}
