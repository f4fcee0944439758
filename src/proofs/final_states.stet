// Why a decay's final states are just the cuts of its outline, and why a plain `->` needs no
// outline.
part of final_states

import ../feasibility

// Whether these are the particles at those positions of the outline, in whichever order.
spec fn are_at(outline: [Entry], cut: [Size], tops: [ParticleId]) -> Bool {
  (every at in cut { at < outline.size and tops.has(outline[at].particle) }) and every top in tops {
    any at in cut { at < outline.size and outline[at].particle == top }
  }
}

spec fn are_suits(outline: [Entry], suitable: [ParticleId], suits: [Bool]) -> Bool {
  suits.size == outline.size
    and every at in 0..suits.size { suits[at] == suitable.has(outline[at].particle) }
}

spec fn is_found(outline: [Entry], found: Family?, tops: [ParticleId]) -> Bool {
  found is some(family) and any cut: List<Size> {
    families.holds(family.value, cut) and are_at(outline, cut, tops)
  }
}

spec fn are_cuts(
  event: Event,
  stops: Stops,
  pattern: Pattern,
  parent: ParticleId,
  outline: [Entry],
  candidates: [List<ParticleId>],
  found: Family?,
) -> Bool {
  (every tops: List<ParticleId> {
    if is_final_state(event, stops, pattern, parent, tops)
        and feasibility.is_filling(candidates, tops) {
      is_found(outline, found, tops)
    }
  })
    and every cut: List<Size> {
      every tops: List<ParticleId> {
        if found is some(family)
            and families.holds(family.value, cut)
            and are_at(outline, cut, tops) {
          cut.size == candidates.size
            and cut.all_distinct(at => at)
            and is_final_state(event, stops, pattern, parent, tops)
        }
      }
    }
}

spec fn is_laid_out(
  event: Event,
  stops: Stops,
  pattern: Pattern,
  parent: ParticleId,
  outline: [Entry],
  tree: [cuts.Node],
) -> Bool {
  outlines.is_outline(event, parent, pattern, stops, outline)
    and outlines.is_tree_of(event, pattern, outline, tree)
}

spec fn position_of(outline: [Entry], id: ParticleId) -> Int {
  claim if outlines.lists(outline, id) {
    0 <= result < outline.size and outline[result].particle == id
  }

  outline.find_where(entry => entry.particle == id) else 0
}

proof fn descendants_follow(
  event: Event,
  stops: Stops,
  pattern: Pattern,
  parent: ParticleId,
  outline: [Entry],
  tree: [cuts.Node],
  above: Int,
  at: Int,
) {
  require is_laid_out(event, stops, pattern, parent, outline, tree),
    0 <= above < tree.size,
    0 <= at < tree.size
  decreases at
  claim events.is_at_or_below(event, outline[at].particle, outline[above].particle)
    == (above <= at < tree[above].end)

  if at > 0 {
    descendants_follow(event, stops, pattern, parent, outline, tree, above, tree[at].parent)
  }
}

proof fn is_listed(
  event: Event,
  stops: Stops,
  pattern: Pattern,
  parent: ParticleId,
  outline: [Entry],
  tops: [ParticleId],
  id: ParticleId,
) {
  require outlines.is_outline(event, parent, pattern, stops, outline),
    is_final_state(event, stops, pattern, parent, tops)
  require tops.has(id) or is_passed(event, parent, tops, id)
  decreases id
  claim outlines.lists(outline, id)

  if events.parent_of(event, id) is some(above) and above != parent {
    prove every top in tops {
      if events.is_at_or_below(event, top, id) { events.is_below(event, top, above) }
    } by {
      events.below_is_transitive(event, top, id, above)
    }

    is_listed(event, stops, pattern, parent, outline, tops, above)
  }
}

proof fn ancestor_is_listed(
  event: Event,
  stops: Stops,
  pattern: Pattern,
  parent: ParticleId,
  outline: [Entry],
  at: Int,
  id: ParticleId,
) {
  require outlines.is_outline(event, parent, pattern, stops, outline), 0 <= at < outline.size
  require parent <= id, events.is_below(event, outline[at].particle, id)
  decreases outline[at].particle
  claim outlines.lists(outline, id) and outlines.is_open(event, parent, pattern, stops, id)

  if outline[outline[at].parent].particle != id {
    ancestor_is_listed(event, stops, pattern, parent, outline, outline[at].parent, id)
  }
}

proof fn passes_alike(
  event: Event,
  stops: Stops,
  pattern: Pattern,
  parent: ParticleId,
  outline: [Entry],
  tree: [cuts.Node],
  cut: [Size],
  tops: [ParticleId],
  at: Int,
) {
  require is_laid_out(event, stops, pattern, parent, outline, tree),
    are_at(outline, cut, tops),
    1 <= at < tree.size
  claim events.is_below(event, outline[at].particle, parent)
  claim tops.has(outline[at].particle) == cut.has(at)
  claim is_passed(event, parent, tops, outline[at].particle) == cuts.is_passed(tree, cut, at)

  descendants_follow(event, stops, pattern, parent, outline, tree, 0, at)
  prove every pick in cut {
    events.is_below(event, outline[pick].particle, outline[at].particle)
      == (at < pick < tree[at].end)
  } by {
    descendants_follow(event, stops, pattern, parent, outline, tree, at, pick)
  }
}

proof fn leaves_alike(
  event: Event,
  stops: Stops,
  pattern: Pattern,
  parent: ParticleId,
  outline: [Entry],
  tree: [cuts.Node],
  cut: [Size],
  tops: [ParticleId],
  at: Int,
) {
  require is_laid_out(event, stops, pattern, parent, outline, tree),
    are_at(outline, cut, tops),
    1 <= at < tree.size
  claim is_extra(event, parent, tops, outline[at].particle)
    == ((tree[at].parent == 0 or cuts.is_passed(tree, cut, tree[at].parent))
      and not cut.has(at)
      and not cuts.is_passed(tree, cut, at))

  passes_alike(event, stops, pattern, parent, outline, tree, cut, tops, at)
  if tree[at].parent > 0 {
    passes_alike(event, stops, pattern, parent, outline, tree, cut, tops, tree[at].parent)
  }
}

proof fn cut_is_final_state(
  event: Event,
  stops: Stops,
  pattern: Pattern,
  parent: ParticleId,
  outline: [Entry],
  tree: [cuts.Node],
  cut: [Size],
  tops: [ParticleId],
) {
  require is_laid_out(event, stops, pattern, parent, outline, tree),
    are_at(outline, cut, tops),
    cuts.is_cut(tree, cut, 1)
  claim is_final_state(event, stops, pattern, parent, tops)

  prove every at in cut {
    events.is_below(event, outline[at].particle, parent)
      and not is_passed(event, parent, tops, outline[at].particle)
  } by {
    passes_alike(event, stops, pattern, parent, outline, tree, cut, tops, at)
  }

  prove every id: ParticleId {
    if is_passed(event, parent, tops, id) {
      outlines.lists(outline, id) and outlines.is_open(event, parent, pattern, stops, id)
    }
  } by {
    if cut.first_where(at => at < outline.size and events.is_below(event, outline[at].particle, id))
        is some(at) {
      ancestor_is_listed(event, stops, pattern, parent, outline, at, id)
    }
  }

  prove every id, particle in event.particles {
    if is_extra(event, parent, tops, id) { pattern.may_leave(particle.name) }
  } by {
    leaves_alike(event, stops, pattern, parent, outline, tree, cut, tops, position_of(outline, id))
  }
}

proof fn final_state_is_cut(
  event: Event,
  stops: Stops,
  pattern: Pattern,
  parent: ParticleId,
  outline: [Entry],
  tree: [cuts.Node],
  cut: [Size],
  tops: [ParticleId],
) {
  require is_laid_out(event, stops, pattern, parent, outline, tree),
    are_at(outline, cut, tops),
    is_final_state(event, stops, pattern, parent, tops),
    cut.all_distinct(pick => pick)
  claim cuts.is_cut(tree, cut, 1)

  prove every at in cut { 1 <= at < tree.size and not cuts.is_passed(tree, cut, at) } by {
    passes_alike(event, stops, pattern, parent, outline, tree, cut, tops, at)
  }

  prove every at in 1..tree.size {
    if tree[at].parent < 1 or cuts.is_passed(tree, cut, tree[at].parent) {
      cut.has(at) or cuts.is_passed(tree, cut, at) or tree[at].may_leave
    }
  } by {
    leaves_alike(event, stops, pattern, parent, outline, tree, cut, tops, at)
  }
}

proof fn picks_are_found(outline: [Entry], found: Family?, picks: [Size], tops: [ParticleId]) {
  require are_at(outline, picks, tops), found is some(family) and cuts.includes(family, picks)
  claim is_found(outline, found, tops)
}

proof fn cut_decides_particles(outline: [Entry], cut: [Size], a: [ParticleId], b: [ParticleId]) {
  require are_at(outline, cut, a), are_at(outline, cut, b)
  claim have_same_particles(a, b)
}

proof fn cuts_are_final_states(
  event: Event,
  stops: Stops,
  pattern: Pattern,
  parent: ParticleId,
  outline: [Entry],
  tree: [cuts.Node],
  candidates: [List<ParticleId>],
  places: [cuts.Suits],
  found: Family?,
) {
  require is_laid_out(event, stops, pattern, parent, outline, tree)
  require places.size == candidates.size,
    every i in 0..places.size { are_suits(outline, candidates[i], places[i]) }
  require every cut: List<Size> {
    if found is some(family) and families.holds(family.value, cut) {
      cuts.is_cut(tree, cut, 1) and cut.size == places.size
    }
  }

  require every picks: List<Size> {
    if cuts.is_answer(tree, places, picks) {
      found is some(family) and cuts.includes(family, picks)
    }
  }

  claim are_cuts(event, stops, pattern, parent, outline, candidates, found)

  prove every cut: List<Size> {
    every tops: List<ParticleId> {
      if cuts.is_cut(tree, cut, 1) and are_at(outline, cut, tops) {
        is_final_state(event, stops, pattern, parent, tops)
      }
    }
  } by {
    cut_is_final_state(event, stops, pattern, parent, outline, tree, cut, tops)
  }

  prove every tops: List<ParticleId> {
    if is_final_state(event, stops, pattern, parent, tops)
        and feasibility.is_filling(candidates, tops) {
      is_found(outline, found, tops)
    }
  } by {
    spec picks = tops.map(top => Size(position_of(outline, top)))
    prove every i in 0..tops.size {
      picks[i] < outline.size and outline[picks[i]].particle == tops[i]
    } by {
      is_listed(event, stops, pattern, parent, outline, tops, tops[i])
    }

    final_state_is_cut(event, stops, pattern, parent, outline, tree, picks, tops)
    picks_are_found(outline, found, picks, tops)
  }
}

pub proof fn direct_state_has_daughters(
  event: Event,
  stops: Stops,
  pattern: Pattern,
  parent: ParticleId,
  tops: [ParticleId],
) {
  require not pattern.may_pass_through,
    parent < event.particles.size,
    is_final_state(event, stops, pattern, parent, tops),
    tops.all_distinct(top => top)

  spec daughters = event.particles[parent].daughters
  claim every top in tops { daughters.has(top) }
  claim if pattern.allows_extras {
    tops.size <= daughters.size
  } else {
    tops.size == daughters.size
  }

  pigeonhole(tops, top => top, daughters)
  if not pattern.allows_extras { pigeonhole(daughters, id => id, tops) }
}

pub proof fn daughters_are_final_state(
  event: Event,
  stops: Stops,
  pattern: Pattern,
  parent: ParticleId,
  tops: [ParticleId],
) {
  require pattern.only.is_empty(), parent < event.particles.size, tops.all_distinct(top => top)

  spec daughters = event.particles[parent].daughters

  require every top in tops { daughters.has(top) },
    pattern.allows_extras or tops.size == daughters.size

  claim is_final_state(event, stops, pattern, parent, tops)

  pigeonhole(tops, top => top, daughters)
}
