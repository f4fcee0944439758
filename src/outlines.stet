// Lists the particles that a decay can reach, as a tree for cuts.stet.
import ./cuts { Node }
import ./events { Event, ParticleId }
import ./patterns { Pattern }
import ./stops { Stops }

// An outline is a list of these in preorder, which an event that's built in code needn't be in.
// `parent` is a position in the outline.
pub data Entry { particle: ParticleId, parent: Size }

// Returns `top`, and then each particle that could be a daughter of its decay.
pub fn of_decay(event: Event, top: ParticleId, pattern: Pattern, stops: Stops) -> List<Entry> {
  // A list in place of recursion allows any depth.
  var outline = List<Entry>(), pending: List<Entry> = [Entry { particle: top, parent: 0 }]
  while pending.pop() is some(entry) {
    particle = event.particles[entry.particle]
    if entry.particle == top or pattern.may_pass(particle.name, stops) {
      pending.append(particle.daughters.map(id => Entry { particle: id, parent: outline.size }))
    }

    outline.push(entry)
  }

  outline
}

pub fn to_tree(event: Event, pattern: Pattern, outline: [Entry]) -> List<Node> {
  ends = find_ends(outline)
  List.filled_by(outline.size, at => Node {
    parent: outline[at].parent,
    end: ends[at],
    may_leave: pattern.may_leave(event.particles[outline[at].particle].name),
  })
}

// Returns the position after each entry's last descendant.
fn find_ends(outline: [Entry]) -> List<Size> {
  var ends: List<Size> = List.filled(outline.size, outline.size)
  for at in reverse 0..outline.size {
    var end: Size = at + 1
    while end < outline.size and outline[end].parent == at { end = ends[end] }
    ends[at] = end
  }

  ends
}
