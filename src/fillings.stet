// Fills one decay's places from their candidates. Both of the search's routes end here.
import ./candidates { fills }
import ./combinations
import ./events { Event, ParticleId }
import ./feasibility
import ./fitting { are_all_fits, fits }
import ./matching
import ./patterns { Pattern }
import ./placements { Placement, includes }
import ./stops { Stops }

part proofs/fillings

// A decay's places are filled once for each of its final states. A daughter can be in a great many
// of those, and be costly to search, so a memo keeps its options from one filling to the next.
pub type Memo {
  is_reused: Bool,
  options: Map<(Size, ParticleId), List<Placement>>,  // By place, and the daughter at their top.
}

// Keeping an option means copying it, so a memo for just one filling keeps nothing.
pub fn Memo.for_fillings(count: Size) -> Memo { Memo { is_reused: count > 1, options: Map() } }

// Whether each list that's kept is what searching its daughter again would find.
pub spec fn Memo.is_right(self, event: Event, stops: Stops, pattern: Pattern) -> Bool {
  every key, found in @options {
    key.0 < pattern.daughters.size
      and are_all_fits(event, stops, key.1, pattern.daughters[key.0], found)
  }
}

// Returns the placements that fill one of a decay's places with this daughter at the top.
fn Memo.options_for(
  edit self,
  event: Event,
  daughter: ParticleId,
  pattern: Pattern,
  place: Size,
  stops: Stops,
) -> List<Placement> {
  proved require place < pattern.daughters.size and @is_right(event, stops, pattern)
  claim @is_right(event, stops, pattern)
  claim are_all_fits(event, stops, daughter, pattern.daughters[place], result)

  // A bare name has nothing below it to search, so it isn't worth keeping.
  wanted = pattern.daughters[place]
  if not @is_reused or wanted.daughters.is_empty() {
    return matching.find_at(event, daughter, wanted, stops)
  }

  @options.get_or_insert_by(
    (place, daughter),
    () => matching.find_at(event, daughter, wanted, stops),
  )
}

// Returns the ways to give each place one of its candidates.
pub fn fill_places(
  event: Event,
  parent: ParticleId,
  pattern: Pattern,
  stops: Stops,
  candidates: [List<ParticleId>],
  edit memo: Memo,
) -> List<Placement> {
  proved require candidates.size == pattern.daughters.size and memo.is_right(event, stops, pattern)
  claim memo.is_right(event, stops, pattern)
  claim every found in result {
    found.particle == parent and fills(event, stops, pattern, candidates, found)
  }

  claim every real: Placement {
    if real.particle == parent and fills(event, stops, pattern, candidates, real) {
      includes(result, real)
    }
  }

  // One daughter can have a great many placements, so only list them for a place that it fills in
  // some match.
  usable = feasibility.usable_candidates(candidates)

  var options = List<List<Placement>>()
  for at in 0..pattern.daughters.size {
    invariant options.size == at and every i in 0..at {
      are_options(event, stops, usable[i], pattern.daughters[i], options[i])
    }

    invariant every i in 0..at {
      has_every_fit(event, stops, usable[i], pattern.daughters[i], options[i])
    }

    var found = List<Placement>()
    for daughter in usable[at] {
      found.append(memo.options_for(event, daughter, pattern, at, stops))
    }

    options.push(found)
  }

  proof options_have_tops_first(event, stops, usable, pattern, options)

  // Each daughter of a real match has its like among the options for its place.
  prove every real: Placement {
    if real.particle == parent and fills(event, stops, pattern, candidates, real) {
      combinations.is_made_of(parent, options, real)
    }
  }

  combinations.combine(parent, options, pattern.may_pass_through)
}
