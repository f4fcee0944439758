// A decay to look for.

// The order of the daughters only decides the order in which a match lists its particles.
pub data Pattern {
  name: Text,
  daughters: List<Pattern> = [],  // With none, the particle may decay in any way, or not at all.
  allows_extras: Bool = false,    // Whether this particle may have other daughters as well.
}

// Returns whether a particle has the right name and number of daughters. It doesn't look at what
// those daughters are.
pub fn Pattern.accepts(self, name: Str, daughter_count: Size) -> Bool {
  if name != @name { return false }
  if @allows_extras or @daughters.is_empty() { return daughter_count >= @daughters.size }
  daughter_count == @daughters.size
}

test "a particle needs its name, every declared daughter, and no more unless that's allowed" {
  photon = Pattern { name: "gamma" }
  exact = Pattern { name: "pi0", daughters: [photon, photon] }
  inclusive = Pattern { ..exact, allows_extras: true }

  count = each(0..4)
  expect photon.accepts("gamma", count) and not photon.accepts("Gamma", count)
  expect exact.accepts("pi0", count) == (count == 2)
  expect inclusive.accepts("pi0", count) == (count >= 2)
}
