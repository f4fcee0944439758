// Lists the particles that a decay can reach, as a tree for cuts.stet.
import ./cuts { Node }
import ./events { Event, ParticleId }
import ./patterns { Pattern }
import ./stops { Stops }

part proofs/outlines

// An outline is a list of these in preorder, which an event that's built in code needn't be in.
// `parent` is a position in the outline.
pub data Entry { particle: ParticleId, parent: Size }

// Whether all that comes between an entry's parent and the entry is below that parent too.
pub spec fn is_preorder(outline: [Entry]) -> Bool {
  outline.size > 0 and every at in 1..outline.size { can_follow(outline, at, outline[at]) }
}

pub spec fn can_follow(outline: [Entry], end: Int, entry: Entry) -> Bool {
  entry.parent < end <= outline.size
    and every at in entry.parent + 1..end { outline[at].parent >= entry.parent }
}

// Whether the decay of `top` reaches this particle's daughters, if it reaches the particle.
pub spec fn is_open(
  event: Event,
  top: ParticleId,
  pattern: Pattern,
  stops: Stops,
  id: ParticleId,
) -> Bool {
  id < event.particles.size and (id == top or pattern.may_pass(event.particles[id].name, stops))
}

pub spec fn is_reached(
  event: Event,
  top: ParticleId,
  pattern: Pattern,
  stops: Stops,
  outline: [Entry],
  entry: Entry,
) -> Bool {
  entry.parent < outline.size
    and top < entry.particle
    and events.parent_of(event, entry.particle) == outline[entry.parent].particle
    and is_open(event, top, pattern, stops, outline[entry.parent].particle)
}

pub spec fn lists(entries: [Entry], id: ParticleId) -> Bool {
  any entry in entries { entry.particle == id }
}

pub spec fn is_outline(
  event: Event,
  top: ParticleId,
  pattern: Pattern,
  stops: Stops,
  outline: [Entry],
) -> Bool {
  is_partial(event, top, pattern, stops, outline, [])
}

// Whether this is the outline, but for the pending entries and what's below them.
pub spec fn is_partial(
  event: Event,
  top: ParticleId,
  pattern: Pattern,
  stops: Stops,
  outline: [Entry],
  pending: [Entry],
) -> Bool {
  outline.size > 0
    and outline[0].particle == top
    and top < event.particles.size
    and outline.all_distinct(entry => entry.particle)
    and (every at in 1..outline.size {
      is_reached(event, top, pattern, stops, outline, outline[at])
    })
    and pending.all_distinct(entry => entry.particle)
    and (every entry in pending {
      is_reached(event, top, pattern, stops, outline, entry) and not lists(outline, entry.particle)
    })
    and every id: ParticleId {
      if events.parent_of(event, id) is some(parent)
          and lists(outline, parent)
          and is_open(event, top, pattern, stops, parent) {
        lists(outline, id) or lists(pending, id)
      }
    }
}

// Returns `top`, and then each particle that could be a daughter of its decay.
pub fn of_decay(event: Event, top: ParticleId, pattern: Pattern, stops: Stops) -> List<Entry> {
  claim is_outline(event, top, pattern, stops, result) and is_preorder(result)

  // A list in place of recursion allows any depth.
  var outline: List<Entry> = [Entry { particle: top, parent: 0 }]
  var pending = entries_below(event, top, 0)
  while pending.last() is some(entry) {
    invariant is_partial(event, top, pattern, stops, outline, pending)
      and is_in_order(outline, pending)

    is_passable = pattern.may_pass(event.particles[entry.particle].name, stops)
    below = if is_passable { entries_below(event, entry.particle, outline.size) } else { [] }
    spec done = outline
    spec waiting = pending
    outline.push(entry)
    _ = pending.pop()
    pending.extend(below)
    proof step_keeps_outline(event, top, pattern, stops, done, waiting, below, outline, pending)
  }

  outline
}

// Returns entries for the daughters of a particle, which is at this position in the outline.
fn entries_below(event: Event, id: ParticleId, position: Size) -> List<Entry> {
  claim id < event.particles.size
    and are_daughters(event, id, result)
    and every entry in result { entry.parent == position }

  event.particles[id].daughters.map(daughter => Entry { particle: daughter, parent: position })
}

pub spec fn is_tree_of(event: Event, pattern: Pattern, outline: [Entry], tree: [Node]) -> Bool {
  cuts.is_tree(tree) and tree.size == outline.size and every at in 0..tree.size {
    tree[at].parent == outline[at].parent
      and outline[at].particle < event.particles.size
      and tree[at].may_leave == pattern.may_leave(event.particles[outline[at].particle].name)
  }
}

pub fn to_tree(event: Event, pattern: Pattern, outline: [Entry]) -> List<Node> {
  proved require is_preorder(outline)
  claim is_tree_of(event, pattern, outline, result)

  ends = find_ends(outline)
  List.filled_by(outline.size, at => Node {
    parent: outline[at].parent,
    end: ends[at],
    may_leave: pattern.may_leave(event.particles[outline[at].particle].name),
  })
}

// Returns the position after each entry's last descendant.
fn find_ends(outline: [Entry]) -> List<Size> {
  proved require is_preorder(outline)
  claim result.size == outline.size
    and every at in 0..outline.size { is_end(outline, at, result[at]) }

  var ends: List<Size> = List.filled(outline.size, outline.size)
  for at in reverse 0..outline.size {
    invariant ends.size == outline.size
      and every later in at..outline.size { is_end(outline, later, ends[later]) }

    var end: Size = at + 1
    while end < outline.size and outline[end].parent == at {
      // Each pass jumps over one daughter and its descendants.
      invariant at < end <= outline.size
        and every below in at + 1..end { outline[below].parent >= at }

      end = ends[end]
    }

    ends[at] = end
  }

  ends
}
