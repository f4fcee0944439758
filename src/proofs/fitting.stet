// What follows from `fits`. Above all, no particle fills two places: of the siblings in a
// placement, none is at or below another, so in a tree they have no descendant in common.
part of fitting

// Whether `id` is absent from a placement, or is there once and belongs to its top's decay.
spec fn is_used_properly(event: Event, placement: Placement, id: ParticleId) -> Bool {
  count = places_filled_by(id, placement)
  count == 0 or (count == 1 and events.is_at_or_below(event, id, placement.particle))
}

proof fn at_most_one_sibling_uses(event: Event, siblings: [Placement], id: ParticleId) {
  require siblings.all_distinct(sibling => sibling.particle)
  require every sibling in siblings {
    is_used_properly(event, sibling, id)
      and every other in siblings { not events.is_below(event, other.particle, sibling.particle) }
  }

  decreases siblings.size

  spec count = siblings.sum(sibling => places_filled_by(id, sibling))
  claim count == 0
    or (count == 1
      and any sibling in siblings { events.is_at_or_below(event, id, sibling.particle) })

  if siblings.last() is some(last) {
    others = siblings[..siblings.size - 1]
    at_most_one_sibling_uses(event, others, id)
    prove every other in others {
      not (events.is_at_or_below(event, id, other.particle)
        and events.is_at_or_below(event, id, last.particle))
    } by {
      events.ancestors_are_in_line(event, id, other.particle, last.particle)
    }
  }
}

// A decay's daughters are all below its parent, and none of them lies below another.
pub proof fn daughters_are_apart(
  event: Event,
  stops: Stops,
  pattern: Pattern,
  placement: Placement,
) {
  require fits(event, stops, pattern, placement)
  claim every daughter in placement.daughters {
    events.is_below(event, daughter.particle, placement.particle)
      and every other in placement.daughters {
        not events.is_below(event, other.particle, daughter.particle)
      }
  }
}

pub proof fn fills_at_most_one_place(
  event: Event,
  stops: Stops,
  pattern: Pattern,
  placement: Placement,
  id: ParticleId,
) {
  require fits(event, stops, pattern, placement)
  claim is_used_properly(event, placement, id)

  prove every i, daughter in placement.daughters { is_used_properly(event, daughter, id) } by {
    fills_at_most_one_place(event, stops, pattern.daughters[i], daughter, id)
  }

  daughters_are_apart(event, stops, pattern, placement)
  at_most_one_sibling_uses(event, placement.daughters, id)
  if placement.daughters.first_where(each => events.is_at_or_below(event, id, each.particle))
      is some(user) {
    events.below_is_transitive(event, id, user.particle, placement.particle)
  }
}

// If two placements differ only in their tops, one of them passes through the other's top.
pub proof fn one_passes_other_top(
  event: Event,
  stops: Stops,
  a_pattern: Pattern,
  a: Placement,
  b_pattern: Pattern,
  b: Placement,
) {
  require fits(event, stops, a_pattern, a), fits(event, stops, b_pattern, b)
  require a_pattern.daughters.size > 0,
    b_pattern.daughters.size > 0,
    placements.differ_only_in_top(a, b)
  claim a_pattern.may_pass(b_pattern.name, stops) or b_pattern.may_pass(a_pattern.name, stops)

  passes_lower_top(event, stops, a_pattern, a, b_pattern, b)
  passes_lower_top(event, stops, b_pattern, b, a_pattern, a)
  events.ancestors_are_in_line(event, a.daughters[0].particle, a.particle, b.particle)
}

proof fn passes_lower_top(
  event: Event,
  stops: Stops,
  a_pattern: Pattern,
  a: Placement,
  b_pattern: Pattern,
  b: Placement,
) {
  require fits(event, stops, a_pattern, a), fits(event, stops, b_pattern, b)
  require a.daughters.size > 0, placements.differ_only_in_top(a, b)

  spec first = a.daughters[0].particle
  claim events.is_below(event, first, a.particle) and events.is_below(event, first, b.particle)
  claim if events.is_below(event, b.particle, a.particle) {
    a_pattern.may_pass(b_pattern.name, stops)
  }

  prove placements.places_filled_below(first, a) > 0
    and placements.places_filled_below(first, b) > 0
  fills_at_most_one_place(event, stops, b_pattern, b, first)
}

pub proof fn fit_has_top_first(event: Event, stops: Stops, pattern: Pattern, placement: Placement) {
  require fits(event, stops, pattern, placement)
  claim placements.has_top_first(placement)
}

pub proof fn same_match_has_same_top(
  event: Event,
  stops: Stops,
  a_pattern: Pattern,
  a: Placement,
  b_pattern: Pattern,
  b: Placement,
) {
  require fits(event, stops, a_pattern, a),
    fits(event, stops, b_pattern, b),
    placements.is_same_match(a, b)
  claim a.particle == b.particle

  fit_has_top_first(event, stops, a_pattern, a)
  fit_has_top_first(event, stops, b_pattern, b)
}
