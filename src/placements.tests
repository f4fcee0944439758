import ./notation { parse_event, parse_pattern }

fn at_root(pattern: Str, event: Str) -> List<List<ParticleId>> {
  find_at(parse_event(event), events.root, parse_pattern(pattern)).map(found => found.particles())
}

test "daughters match in any order, and are reported in the pattern's" {
  pattern = "B+ -> [J/psi -> mu+ mu-] K+ pi0"
  expect at_root(pattern, "B+ -> [J/psi -> mu+ mu-] K+ pi0") == [[0, 1, 2, 3, 4, 5]]
  expect at_root(pattern, "B+ -> pi0 [J/psi -> mu- mu+] K+") == [[0, 2, 4, 3, 5, 1]]
  expect at_root(pattern, "B+ -> pi0 [J/psi -> e- e+] K+").is_empty()
}

test "a bare name matches however the particle decays, but never skips a generation" {
  expect at_root("D0 -> K- rho+", "D0 -> K- [rho+ -> pi+ pi0]") == [[0, 1, 2]]
  expect at_root("D0 -> K- pi+ ...", "D0 -> K- [rho+ -> pi+ pi0]").is_empty()
}

test "swapping identical daughters makes no second match" {
  expect at_root("D+ -> pi+ K- pi+", "D+ -> K- pi+ pi+") == [[0, 2, 1, 3]]
  expect at_root("H -> [Z -> e+ e-] [Z -> e- e+]", "H -> [Z -> e+ e-] [Z -> e+ e-]")
    == [[0, 1, 2, 3, 4, 6, 5]]
}

test "places that differ make no second match by trading particles" {
  expect at_root("X -> [a -> b] [a -> b ...] ...", "X -> [a -> b] [a -> b] [a -> b c]")
    == [[0, 1, 2, 3, 4], [0, 1, 2, 5, 6], [0, 3, 4, 5, 6]]
}

test "a particle can't fill two places" {
  expect at_root("pi0 -> gamma gamma ...", "pi0 -> gamma e+ e-").is_empty()
  expect at_root("X -> [a -> b ...] [a -> c ...]", "X -> [a -> b c] a").is_empty()
}

test "a loose place doesn't take the particle that a strict one needs" {
  expect at_root("K -> pi0 [pi0 -> g g]", "K -> [pi0 -> g g] [pi0 -> g e+ e-]") == [[0, 4, 1, 2, 3]]
}

test "different particles are different matches" {
  expect at_root("X -> g g ...", "X -> g g g") == [[0, 1, 2], [0, 1, 3], [0, 2, 3]]
  expect at_root("K -> pi0 [pi0 -> g g]", "K -> [pi0 -> g g] [pi0 -> g g]")
    == [[0, 4, 1, 2, 3], [0, 1, 4, 5, 6]]
}

test "extra daughters are allowed only where the pattern says" {
  radiative = "B+ -> [J/psi -> e+ e- gamma] K+"
  expect at_root("B+ -> [J/psi -> e+ e- ...] K+", radiative) == [[0, 1, 2, 3, 5]]
  expect at_root("B+ -> [J/psi -> e+ e-] K+ ...", radiative).is_empty()
}

test "a daughter's 10^11 placements aren't listed if its sibling is missing" {
  expect at_root("X -> [a -> {"g ".repeat(20)}...] K", "X -> [a -> {"g ".repeat(40)}] p").is_empty()
}

test "a jet's 10^10 placements aren't listed for a place that it can't have" {
  // Only the first jet has a muon, so the pions have to be the second's.
  pattern = "Z -> [jet -> {"pi+ pi- ".repeat(4)}...] [jet -> mu+ ...]"
  event = "Z -> [jet -> mu+ {"pi+ pi- ".repeat(40)}] [jet -> {"pi+ pi- ".repeat(4)}]"
  expect at_root(pattern, event) == [[0, 83, 84, 85, 86, 87, 88, 89, 90, 91, 1, 2]]
}

test "identical daughters aren't permuted, however they're written" {
  pattern = "X -> {"[a -> b c] [a -> c b] [a -> b c ...] ".repeat(15)}"
  expect at_root(pattern, "X -> {"[a -> b c] ".repeat(45)}").size == 1
}
