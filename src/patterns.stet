// A decay to look for.
import ./stops { Stops }

// The order of the daughters only decides the order in which a match lists its particles.
pub data Pattern {
  name: Text,
  daughters: List<Pattern> = [],   // With none, the particle may decay in any way, or not at all.
  allows_extras: Bool = false,     // Whether this particle may have other daughters as well.
  may_pass_through: Bool = false,  // Whether the daughters may lie at any depth, as with `=>`.
  only: List<Text> = [],           // The names that an extra may have. With none, it may have any.
} where only.is_empty() or (allows_extras and not daughters.is_empty())

// Returns whether this decay may leave over an extra with this name.
pub fn Pattern.may_leave(self, name: Str) -> Bool {
  @allows_extras and (@only.is_empty() or @only.has(name))
}

// Returns whether this decay may pass through a particle with this name.
pub fn Pattern.may_pass(self, name: Str, stops: Stops) -> Bool {
  @may_pass_through and not stops.blocks(@name, name)
}

// Returns whether it takes more than counting a particle's daughters to tell what's left over.
pub fn Pattern.needs_final_state(self) -> Bool {
  (@may_pass_through or not @only.is_empty()) and not @daughters.is_empty()
}

pub fn Pattern.has_sub_decay(self) -> Bool {
  @daughters.any(daughter => not daughter.daughters.is_empty())
}

// Returns whether a particle has the right name and number of daughters. It doesn't look at what
// those daughters are.
pub fn Pattern.accepts(self, name: Str, daughter_count: Size) -> Bool {
  if name != @name { return false }
  if @may_pass_through { return true }
  if @allows_extras or @daughters.is_empty() { return daughter_count >= @daughters.size }
  daughter_count == @daughters.size
}

pub spec fn Pattern.has_name(self, name: Str) -> Bool {
  @name == name or @only.has(name) or any daughter in @daughters { daughter.has_name(name) }
}

// Returns the names at every depth, once each, in the order that they're written.
pub fn Pattern.names(self) -> List<Text> {
  claim result.all_distinct(name => name)
  claim every name: Text { result.has(name) == @has_name(name) }

  var names = Set<Text>()
  add_names(edit names, self)
  names.keys()
}

fn add_names(edit names: Set<Text>, pattern: Pattern) {
  claim every name: Text {
    names.has(name) == ((old names).has(name) or pattern.has_name(name))
  }

  names.add(pattern.name)
  for daughter in pattern.daughters { add_names(edit names, daughter) }
  names.extend(pattern.only)
}

test "a particle needs its name, every declared daughter, and no more unless that's allowed" {
  photon = Pattern { name: "gamma" }
  exact = Pattern { name: "pi0", daughters: [photon, photon] }
  inclusive = Pattern { ..exact, allows_extras: true }

  count = each(0..4)
  expect photon.accepts("gamma", count) and not photon.accepts("Gamma", count)
  expect exact.accepts("pi0", count) == (count == 2)
  expect inclusive.accepts("pi0", count) == (count >= 2)
}
