// Why a place's options are just the placements that fit it.
part of fillings

// Whether `found` includes every placement that fits with one of these particles at its top.
spec fn has_every_fit(
  event: Event,
  stops: Stops,
  tops: [ParticleId],
  pattern: Pattern,
  found: [Placement],
) -> Bool {
  every real: Placement {
    if tops.has(real.particle) and fits(event, stops, pattern, real) { includes(found, real) }
  }
}

spec fn are_options(
  event: Event,
  stops: Stops,
  tops: [ParticleId],
  wanted: Pattern,
  options: [Placement],
) -> Bool {
  every option in options {
    tops.has(option.particle) and fits(event, stops, wanted, option)
  }
}

proof fn options_have_tops_first(
  event: Event,
  stops: Stops,
  usable: [List<ParticleId>],
  pattern: Pattern,
  options: [List<Placement>],
) {
  require options.size == pattern.daughters.size, usable.size == options.size
  require every i in 0..options.size {
    are_options(event, stops, usable[i], pattern.daughters[i], options[i])
  }

  claim combinations.have_tops_first(options)

  prove every i in 0..options.size {
    every option in options[i] { placements.has_top_first(option) }
  } by {
    fitting.fit_has_top_first(event, stops, pattern.daughters[i], option)
  }
}
