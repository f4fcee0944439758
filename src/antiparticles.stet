// The user's table of antiparticles, and the charge conjugate of a pattern.
import ./patterns { Pattern }

pub type Table { pub readonly partners: Map<Text, Text> }
  // A particle is the antiparticle of its antiparticle.
  claim every name, partner in @partners { @partners.get(partner) == name }

pub data AlreadyPaired { name: Text, partner: Text }
pub data NotInTable { name: Text }

pub AlreadyPaired is Shown {
  fn text(self) -> Text { "{@name} is already paired with {@partner}" }
}

pub NotInTable is Shown {
  fn text(self) -> Text { "{@name} isn't in the table of antiparticles" }
}

pub fn Table.new() -> Table { Table { partners: Map() } }

// Makes two particles each other's antiparticles. For one that is its own, give its name twice.
pub fn Table.pair(edit self, first: Str, second: Str) fails AlreadyPaired {
  claim if not (old @partners).has(first) and not (old @partners).has(second) { succeeds }
  claim if succeeds { @partners.get(first) == second } else { identical(self, old self) }
  claim every name, partner in old @partners { @partners.get(name) == partner }
  claim every name, _ in @partners { name == first or name == second or (old @partners).has(name) }

  if @partners.get(first) is some(partner) and partner != second {
    fail AlreadyPaired { name: first, partner }
  }

  if @partners.get(second) is some(partner) and partner != first {
    fail AlreadyPaired { name: second, partner }
  }

  @partners[first] = second
  @partners[second] = first
}

pub fn Table.partner_of(self, name: Str) -> Text fails NotInTable {
  @partners.get(name) else fail NotInTable { name }
}

// Returns the antiparticles of just these names, so that a search needn't copy the whole table.
pub fn Table.partners_of(self, names: [Text]) -> Map<Text, Text> fails NotInTable {
  claim succeeds == every name in names { @partners.has(name) }
  claim if succeeds {
    every name in names { result.get(name) == @partners.get(name) }
  }

  var partners = Map<Text, Text>()
  for name in names { partners[name] = @partner_of(name) }
  partners
}

// Whether `mirror` is `pattern` with every name swapped for its partner, and nothing else changed.
pub spec fn is_conjugate(table: Table, pattern: Pattern, mirror: Pattern) -> Bool {
  table.partners.get(pattern.name) == mirror.name
    and mirror.allows_extras == pattern.allows_extras
    and mirror.may_pass_through == pattern.may_pass_through
    and mirror.only.size == pattern.only.size
    and (every i, extra in pattern.only { table.partners.get(extra) == mirror.only[i] })
    and mirror.daughters.size == pattern.daughters.size
    and every i, daughter in pattern.daughters {
      is_conjugate(table, daughter, mirror.daughters[i])
    }
}

pub spec fn has_every_name(table: Table, pattern: Pattern) -> Bool {
  table.partners.has(pattern.name)
    and (every extra in pattern.only { table.partners.has(extra) })
    and every daughter in pattern.daughters { has_every_name(table, daughter) }
}

pub fn Table.conjugate(self, pattern: Pattern) -> Pattern fails NotInTable {
  claim succeeds == has_every_name(self, pattern)
  claim if succeeds { is_conjugate(self, pattern, result) }

  name = @partner_of(pattern.name)
  var daughters = List<Pattern>()
  for daughter in pattern.daughters { daughters.push(@conjugate(daughter)) }
  var only = List<Text>()
  for extra in pattern.only { only.push(@partner_of(extra)) }
  Pattern {
    name,
    daughters,
    allows_extras: pattern.allows_extras,
    may_pass_through: pattern.may_pass_through,
    only,
  }
}

// Conjugating loses nothing, since doing it again gives the pattern back.
pub proof fn conjugating_twice_restores(
  table: Table,
  pattern: Pattern,
  once: Pattern,
  twice: Pattern,
) {
  require is_conjugate(table, pattern, once), is_conjugate(table, once, twice)
  claim twice == pattern

  prove every i, daughter in pattern.daughters { twice.daughters[i] == daughter } by {
    conjugating_twice_restores(table, daughter, once.daughters[i], twice.daughters[i])
  }
}

pub proof fn conjugate_names_are_paired(
  table: Table,
  pattern: Pattern,
  mirror: Pattern,
  name: Text,
) {
  require is_conjugate(table, pattern, mirror)
  claim if pattern.has_name(name) or mirror.has_name(name) { table.partners.has(name) }

  prove every i, daughter in pattern.daughters {
    if daughter.has_name(name) or mirror.daughters[i].has_name(name) { table.partners.has(name) }
  } by {
    conjugate_names_are_paired(table, daughter, mirror.daughters[i], name)
  }
}
