import /notation { parse_event, parse_pattern }

fn at_root(pattern: Str, event: Str) -> List<List<ParticleId>> {
  find_at(parse_event(event), events.root, parse_pattern(pattern), Stops {})
    .map(found => found.particles())
}

test "daughters match in any order, and are reported in the pattern's" {
  pattern = "B+ -> [J/psi -> mu+ mu-] K+ pi0"
  expect at_root(pattern, "B+ -> [J/psi -> mu+ mu-] K+ pi0") == [[0, 1, 2, 3, 4, 5]]
  expect at_root(pattern, "B+ -> pi0 [J/psi -> mu- mu+] K+") == [[0, 2, 4, 3, 5, 1]]
  expect at_root(pattern, "B+ -> pi0 [J/psi -> e- e+] K+").is_empty()
}

test "a bare name matches however the particle decays, but never skips a generation" {
  expect at_root("D0 -> K- rho+", "D0 -> K- [rho+ -> pi+ pi0]") == [[0, 1, 2]]
  expect at_root("D0 -> K- pi+ ...", "D0 -> K- [rho+ -> pi+ pi0]").is_empty()
}

test "swapping identical daughters makes no second match" {
  expect at_root("D+ -> pi+ K- pi+", "D+ -> K- pi+ pi+") == [[0, 2, 1, 3]]
  expect at_root("H -> [Z -> e+ e-] [Z -> e- e+]", "H -> [Z -> e+ e-] [Z -> e+ e-]")
    == [[0, 1, 2, 3, 4, 6, 5]]
}

test "places that differ make no second match by trading particles" {
  expect at_root("X -> [a -> b] [a -> b ...] ...", "X -> [a -> b] [a -> b] [a -> b c]")
    == [[0, 1, 2, 3, 4], [0, 1, 2, 5, 6], [0, 3, 4, 5, 6]]
}

test "a particle can't fill two places" {
  expect at_root("pi0 -> gamma gamma ...", "pi0 -> gamma e+ e-").is_empty()
  expect at_root("X -> [a -> b ...] [a -> c ...]", "X -> [a -> b c] a").is_empty()
}

test "a loose place doesn't take the particle that a strict one needs" {
  expect at_root("K -> pi0 [pi0 -> g g]", "K -> [pi0 -> g g] [pi0 -> g e+ e-]") == [[0, 4, 1, 2, 3]]
}

test "different particles are different matches" {
  expect at_root("X -> g g ...", "X -> g g g") == [[0, 1, 2], [0, 1, 3], [0, 2, 3]]
  expect at_root("K -> pi0 [pi0 -> g g]", "K -> [pi0 -> g g] [pi0 -> g g]")
    == [[0, 4, 1, 2, 3], [0, 1, 4, 5, 6]]
}

test "extra daughters are allowed only where the pattern says" {
  radiative = "B+ -> [J/psi -> e+ e- gamma] K+"
  expect at_root("B+ -> [J/psi -> e+ e- ...] K+", radiative) == [[0, 1, 2, 3, 5]]
  expect at_root("B+ -> [J/psi -> e+ e-] K+ ...", radiative).is_empty()
}

test "each extra needs one of the names after `only`, whatever becomes of it" {
  pattern = "D0 {each("->", "=>")} K- pi+ ... only gamma"
  expect at_root(pattern, "D0 -> K- pi+") == [[0, 1, 2]]
  expect at_root(pattern, "D0 -> gamma K- pi+ [gamma -> e+ e-]") == [[0, 2, 3]]
  expect at_root(pattern, "D0 -> K- pi+ [pi0 -> gamma gamma]").is_empty()
}

test "a daughter's 10^11 placements aren't listed if it's in no final state" {
  many = "[a {each("->", "=>")} {"g ".repeat(20)}...]"
  event = "X -> [a -> {"g ".repeat(40)}] [b -> [r -> c d]]"
  expect at_root("X => {many} g ...", event).is_empty()
  expect at_root("X => {many} c", event).is_empty()
  expect at_root("X -> {many} ... only c d", event).is_empty()
  expect at_root("X -> {many} [b => c]", event).is_empty()
}

test "a daughter's 10^11 placements aren't listed if its sibling is missing" {
  expect at_root("X -> [a -> {"g ".repeat(20)}...] K", "X -> [a -> {"g ".repeat(40)}] p").is_empty()
}

test "a jet's 10^10 placements aren't listed for a place that it can't have" {
  // Only the first jet has a muon, so the pions have to be the second's.
  pattern = "Z -> [jet -> {"pi+ pi- ".repeat(4)}...] [jet -> mu+ ...]"
  event = "Z -> [jet -> mu+ {"pi+ pi- ".repeat(40)}] [jet -> {"pi+ pi- ".repeat(4)}]"
  expect at_root(pattern, event) == [[0, 83, 84, 85, 86, 87, 88, 89, 90, 91, 1, 2]]
}

test "identical daughters aren't permuted, however they're written" {
  pattern = "X -> {"[a -> b c] [a -> c b] [a -> b c ...] ".repeat(15)}"
  expect at_root(pattern, "X -> {"[a -> b c] ".repeat(45)}").size == 1
}

// Returns the ways to give three places a daughter each, out of four.
fn fillings_by_trial(suits: fn(Int, Int) -> Bool) -> List<[Int; 3]> {
  List.filled_by(64, way => [way % 4, way / 4 % 4, way / 16]).filter(picks => {
    Set.of(picks).size == 3 and suits(0, picks[0]) and suits(1, picks[1]) and suits(2, picks[2])
  })
}

// A daughter has one placement for each place that it fills in some match, and 10^8 for each other
// place that it suits. So this only ends if none of those are listed.
test "however places compete for daughters, only what is in a match is listed" {
  set_time_limit(120s)
  decays = List.filled_by(3, place => "[a -> {"g{place} ".repeat(8)}...]").join(" ")
  for bits in 0..1 << 12 {
    suits =
      List.filled_by(3, place => List.filled_by(4, at => ((bits >> (4 * place + at)) & 1) == 1))
    fillings = fillings_by_trial((place, at) => suits[place][at])

    var daughters = ""
    for at in 0..4 {
      daughters.add("[a -> b ")
      for place in 0..3 {
        is_matched = fillings.any(picks => picks[place] == at)
        if suits[place][at] {
          daughters.add("g{place} ".repeat(if is_matched { 8 } else { 40 }))
        }
      }

      daughters.add("]")
    }

    found = at_root("Y -> [X -> {decays} ...]", "Y -> [X -> {daughters}]")
    expect (bits, found.size) == (bits, fillings.size)
  }
}
