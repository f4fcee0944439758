// Finds declared particle decay patterns in event trees, and counts each physical match once.
//
// These are the types that other projects can use. notation.stet reads and writes them as text.

pub module

import ./src/antiparticles
import ./src/counts
import ./src/events
import ./src/patterns
import ./src/placements
import ./src/pools
import ./src/searches
import ./src/stops

pub type Stops = stops.Stops

pub type Event = events.Event
pub type Particle = events.Particle
pub type ParticleId = events.ParticleId

pub const root: ParticleId = events.root

pub type Pattern = patterns.Pattern

pub type Table = antiparticles.Table
pub type AlreadyPaired = antiparticles.AlreadyPaired
pub type NotInTable = antiparticles.NotInTable

pub type Search = searches.Search
pub type Match = searches.Match
pub type Placement = placements.Placement

pub type Counts = counts.Counts
pub type Pool = pools.Pool
