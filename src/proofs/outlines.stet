// Why an outline has each particle that a decay reaches, once, in preorder.
part of outlines

spec fn are_daughters(event: Event, parent: ParticleId, entries: [Entry]) -> Bool {
  entries.all_distinct(entry => entry.particle)
    and (every entry in entries { events.parent_of(event, entry.particle) == parent })
    and every id: ParticleId {
      if events.parent_of(event, id) == parent { lists(entries, id) }
    }
}

spec fn is_in_order(outline: [Entry], pending: [Entry]) -> Bool {
  is_preorder(outline)
    and (every entry in pending { can_follow(outline, outline.size, entry) })
    and every i in 0..pending.size {
      every j in 0..i { pending[j].parent <= pending[i].parent }
    }
}

// Whether the last entry that was waiting has moved to the outline, and left `below` in its place.
spec fn is_step(
  done: [Entry],
  waiting: [Entry],
  below: [Entry],
  outline: [Entry],
  pending: [Entry],
) -> Bool {
  waiting.size > 0
    and outline == done + [waiting[waiting.size - 1]]
    and pending == waiting[..waiting.size - 1] + below
    and every entry in below { entry.parent == done.size }
}

proof fn step_keeps_outline(
  event: Event,
  top: ParticleId,
  pattern: Pattern,
  stops: Stops,
  done: [Entry],
  waiting: [Entry],
  below: [Entry],
  outline: [Entry],
  pending: [Entry],
) {
  require is_partial(event, top, pattern, stops, done, waiting),
    is_step(done, waiting, below, outline, pending)

  spec moved = waiting[waiting.size - 1].particle

  require if is_open(event, top, pattern, stops, moved) {
    are_daughters(event, moved, below)
  } else {
    below.size == 0
  }

  claim is_partial(event, top, pattern, stops, outline, pending)
}

spec fn is_end(outline: [Entry], at: Int, end: Int) -> Bool {
  0 <= at < end <= outline.size
    and (end == outline.size or outline[end].parent < at)
    and every below in at + 1..end { outline[below].parent >= at }
}
