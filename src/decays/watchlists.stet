// Finds the names, in patterns or given as stable, that no event has. A slip in one would silently
// change a count.
import decays { Event, Pattern, Table }

// It only keeps the names that it's waiting for, so it doesn't grow with the file.
pub type Watchlist {
  pub readonly patterns: List<Pattern>,
  pub readonly table: Table?,
  pub readonly stable: List<Text>,
  unseen: Set<Text>,
}

// Whether the event has this particle, or its antiparticle if there's a table.
pub spec fn event_has(event: Event, name: Str, table: Table?) -> Bool {
  any particle in event.particles {
    particle.name == name or (table is some(pairs) and pairs.partners.get(name) == particle.name)
  }
}

// Returns the antiparticle if there's one in the table, and otherwise the name itself.
fn stand_in(name: Str, table: Table?) -> Text {
  pairs = table else return name
  pairs.partners.get(name) else name
}

// Whether neither this name nor its stand-in has been crossed off.
fn Watchlist.awaits(self, name: Str) -> Bool {
  @unseen.has(name) and @unseen.has(stand_in(name, @table))
}

pub fn Watchlist.new(
  take patterns: List<Pattern>,
  take table: Table?,
  stable: [Text] = [],
) -> Watchlist {
  claim result.patterns == old patterns and identical(result.table, old table)
  claim result.stable == stable and every name in stable { result.awaits(name) }
  claim every pattern in result.patterns {
    every name: Text {
      if pattern.has_name(name) { result.awaits(name) }
    }
  }

  var names = Set.of(stable)
  for at, pattern in patterns {
    invariant every done in patterns[..at] {
      every name: Text {
        if done.has_name(name) { names.has(name) }
      }
    }

    names.extend(pattern.names())
  }

  unseen = names.union(Set.of(names.keys().map(name => stand_in(name, table))))
  Watchlist { patterns, table, stable, unseen }
}

pub fn Watchlist.cross_off(edit self, event: Event) {
  claim @patterns == old @patterns and identical(@table, old @table)
  claim every name: Text {
    @awaits(name) == ((old self).awaits(name) and not event_has(event, name, @table))
  }

  for particle in event.particles { _ = @unseen.swap_remove(particle.name) }
}

// Returns one pattern's names that no event has had, in the order that they're written.
pub fn Watchlist.missing(self, index: Size) -> List<Text> {
  require index < @patterns.size
  claim result.all_distinct(name => name)
  claim every name: Text {
    result.has(name) == (@patterns[index].has_name(name) and @awaits(name))
  }

  @patterns[index].names().filter(name => @awaits(name))
}

// Returns the stable names that no event has had, in the order that they were given.
pub fn Watchlist.missing_stable(self) -> List<Text> {
  claim result.all_distinct(name => name)
  claim every name: Text { result.has(name) == (@stable.has(name) and @awaits(name)) }

  Set.of(@stable).keys().filter(name => @awaits(name))
}
