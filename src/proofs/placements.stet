// Why no particle fills two places: siblings in a placement differ, and in a tree, different
// siblings have no descendant in common.
part of placements

spec fn parent_of(event: Event, id: ParticleId) -> ParticleId? {
  parent = try (try event.particles.get(id)).parent
  if parent < id { parent } else { none }
}

spec fn is_at_or_below(event: Event, id: ParticleId, top: ParticleId) -> Bool {
  decreases id
  claim if result { top <= id }

  id == top or (parent_of(event, id) is some(parent) and is_at_or_below(event, parent, top))
}

proof fn below_daughter_is_below_parent(
  event: Event,
  id: ParticleId,
  daughter: ParticleId,
  parent: ParticleId,
) {
  require parent_of(event, daughter) == parent, is_at_or_below(event, id, daughter)
  decreases id
  claim is_at_or_below(event, id, parent)

  if id != daughter and parent_of(event, id) is some(above) {
    below_daughter_is_below_parent(event, above, daughter, parent)
  }
}

proof fn siblings_share_no_descendant(event: Event, id: ParticleId, a: ParticleId, b: ParticleId) {
  require parent_of(event, a) == parent_of(event, b)
  decreases id
  claim if is_at_or_below(event, id, a) and is_at_or_below(event, id, b) { a == b }

  if parent_of(event, id) is some(above) { siblings_share_no_descendant(event, above, a, b) }
}

// Whether `id` is absent from a placement, or is there once and belongs to its top's decay.
spec fn is_used_properly(event: Event, placement: Placement, id: ParticleId) -> Bool {
  count = places_filled_by(id, placement)
  count == 0 or (count == 1 and is_at_or_below(event, id, placement.particle))
}

proof fn at_most_one_sibling_uses(
  event: Event,
  parent: ParticleId,
  siblings: [Placement],
  id: ParticleId,
) {
  require siblings.all_distinct(sibling => sibling.particle)
  require every sibling in siblings {
    parent_of(event, sibling.particle) == parent and is_used_properly(event, sibling, id)
  }

  decreases siblings.size

  spec count = siblings.sum(sibling => places_filled_by(id, sibling))
  claim count == 0
    or (count == 1 and any sibling in siblings { is_at_or_below(event, id, sibling.particle) })

  if siblings.last() is some(last) {
    others = siblings[..siblings.size - 1]
    at_most_one_sibling_uses(event, parent, others, id)
    prove every other in others {
      not (is_at_or_below(event, id, other.particle) and is_at_or_below(event, id, last.particle))
    } by {
      siblings_share_no_descendant(event, id, other.particle, last.particle)
    }
  }
}

pub proof fn fills_at_most_one_place(
  event: Event,
  stops: Stops,
  pattern: Pattern,
  placement: Placement,
  id: ParticleId,
) {
  require fits(event, stops, pattern, placement)
  claim is_used_properly(event, placement, id)

  prove every i, daughter in placement.daughters { is_used_properly(event, daughter, id) } by {
    fills_at_most_one_place(event, stops, pattern.daughters[i], daughter, id)
  }

  at_most_one_sibling_uses(event, placement.particle, placement.daughters, id)
  if placement.daughters.first_where(each => is_at_or_below(event, id, each.particle))
      is some(user) {
    below_daughter_is_below_parent(event, id, user.particle, placement.particle)
  }
}

// Why a table that's keyed by identity holds each physical match once.
pub proof fn same_match_has_same_identity(
  a: Placement,
  a_ids: [ParticleId],
  b: Placement,
  b_ids: [ParticleId],
) {
  require is_identity_of(a_ids, a), is_identity_of(b_ids, b)
  claim is_same_match(a, b) == (a_ids == b_ids)

  if is_same_match(a, b) { permutation_sorted(a_ids, b_ids, (x, y) => x < y) }
}
