// Where `=>` stops: the particles that a decay never passes through.

pub data Stops {
  stable: List<Text> = [],
  // The antiparticles that stop it too, if conjugates are wanted.
  partners: Map<Text, Text> = Map(),
}

// Returns whether a decay of `parent` is kept from passing through a particle with this name.
// Generators write copies of a particle, and each would otherwise be the top of a match.
pub fn Stops.blocks(self, parent: Str, name: Str) -> Bool {
  @covers(parent, name) or @stable.any(stop => @covers(stop, name))
}

fn Stops.covers(self, stop: Str, name: Str) -> Bool { name == stop or @partners.get(stop) == name }
