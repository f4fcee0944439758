// Finds the names, in patterns or given as stable, that no event has, and likewise their
// antiparticles. A slip in one would silently change a count.
import decays { Event, Pattern, Table }

// It only keeps the names that it's waiting for, so it doesn't grow with the file.
pub type Watchlist {
  pub readonly patterns: List<Pattern>,
  pub readonly table: Table?,
  pub readonly stable: List<Text>,
  unseen: Set<Text>,
}

// Where a name was given: in the pattern at this index, or as a stable one.
pub type Source = pattern(Size) | stable

pub spec fn event_has(event: Event, name: Str) -> Bool {
  any particle in event.particles { particle.name == name }
}

spec fn Watchlist.gives(self, source: Source, name: Str) -> Bool {
  match source {
    :pattern(index) => index < @patterns.size and @patterns[index].has_name(name)
    :stable => @stable.has(name)
  }
}

fn partner_of(name: Str, table: Table?) -> Text? { (try table).partners.get(name) }

// Whether this name is watched for, and hasn't been crossed off.
fn Watchlist.awaits(self, name: Str) -> Bool { @unseen.has(name) }

spec fn Watchlist.awaits_pair(self, name: Str) -> Bool {
  @awaits(name)
    and if @table is some(pairs) and pairs.partners.get(name) is some(partner) { @awaits(partner) }
}

// Whether a name or its antiparticle is listed just when one of the two is in no event.
spec fn Watchlist.is_told_of(self, name: Str, listed: [Text]) -> Bool {
  if @table is some(pairs) and pairs.partners.get(name) is some(partner) {
    (listed.has(name) or listed.has(partner)) == (@awaits(name) or @awaits(partner))
  } else {
    listed.has(name) == @awaits(name)
  }
}

pub fn Watchlist.new(
  take patterns: List<Pattern>,
  take table: Table?,
  stable: [Text] = [],
) -> Watchlist {
  claim result.patterns == old patterns and identical(result.table, old table)
  claim result.stable == stable and every name in stable { result.awaits_pair(name) }
  claim every pattern in result.patterns {
    every name: Text {
      if pattern.has_name(name) { result.awaits_pair(name) }
    }
  }

  var names = Set.of(stable)
  for at, pattern in patterns {
    invariant every done in patterns[..at] {
      every name: Text {
        if done.has_name(name) { names.has(name) }
      }
    }

    names.extend(pattern.names())
  }

  unseen = names.union(Set.of(names.keys().filter_map(name => partner_of(name, table))))
  Watchlist { patterns, table, stable, unseen }
}

pub fn Watchlist.cross_off(edit self, event: Event) {
  claim @patterns == old @patterns and identical(@table, old @table)
  claim every name: Text {
    @awaits(name) == ((old self).awaits(name) and not event_has(event, name))
  }

  for particle in event.particles { _ = @unseen.swap_remove(particle.name) }
}

// Returns this name's antiparticle, if some event has had it. It's only meant for a missing name.
pub fn Watchlist.seen_partner(self, name: Str) -> Text? {
  claim every partner: Text {
    (result == partner)
      == (@table is some(pairs) and pairs.partners.get(name) == partner and not @awaits(partner))
  }

  partner = try partner_of(name, @table)
  if @awaits(partner) { none } else { partner }
}

// Returns the names to warn of for one source, in the order that its own names were given.
pub fn Watchlist.missing(self, source: Source) -> List<Text> {
  require if source is :pattern(index) { index < @patterns.size }
  claim result.all_distinct(name => name)
  claim every name: Text {
    result.has(name)
      == (@awaits(name)
        and (@gives(source, name)
          or (@seen_partner(name) is some(partner) and @gives(source, partner))))
  }

  claim every name: Text {
    if @gives(source, name) { @is_told_of(name, result) }
  }

  given = match source {
    :pattern(index) => @patterns[index].names()
    :stable => @stable
  }

  // A name that some event has had gives its place to its antiparticle, which may be missing.
  suspects = given.filter_map(name => if @awaits(name) { name } else { partner_of(name, @table) })
  Set.of(suspects).keys().filter(name => @awaits(name))
}
