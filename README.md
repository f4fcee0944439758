# decays

This is a library and a small command for physicists who want to know how often a decay happens in
their events. An *event* is the tree of one collision, in which each particle decays into others,
called its *daughters*. You write the decay that you're looking for as a *pattern*, and get back the
particles that fit it, and their counts. Daughters match in any order, charge conjugates are found
on request, and each physical match counts once.

## A first run

Run `stet release` to build the command as out/decays. It takes an event file and one or more
patterns. For example,

    out/decays examples/events.txt --conjugate examples/antiparticles.txt \
      'D*+ -> [D0 -> K- pi+] pi+' 'K_S0 -> pi+ pi-'

reads

    # One event on each line.
    collision -> [D*+ -> [D0 -> K- pi+] pi+] [D- -> pi- K+ pi-]
    collision -> [D*- -> pi- [anti-D0 -> pi- K+]] [D+ -> [K_S0 -> pi- pi+] pi+]
    Upsilon(4S) -> [B0 -> [J/psi -> mu+ mu- gamma] [K_S0 -> pi+ pi-]] anti-B0
    collision -> mu+ mu-

and prints

    line 2, pattern 1: D*+#1 -> [D0#2 -> K-#3 pi+#4] pi+#5
    line 3, pattern 1 (conjugate): D*-#1 -> [anti-D0#3 -> K+#5 pi-#4] pi-#2
    line 3, pattern 2: K_S0#7 -> pi+#9 pi-#8
    line 4, pattern 2: K_S0#6 -> pi+#7 pi-#8
    events read: 4
    matches  conjugates  decays  events  pattern
          2           1       2       2  1: D*+ -> [D0 -> K- pi+] pi+
          2           0       2       2  2: K_S0 -> pi+ pi-

Each match gets a line, in which `#3` is a particle's position in its event, from 0. Each pattern
then gets a row of counts.

| Column | Counts |
|-|-|
| matches | the different sets of particles that fit, conjugates included |
| conjugates | those of the matches that fit only the conjugate |
| decays | the particles at the top of a match, once each, however many matches they hold |
| events | the events with at least one match |

**Take a rate from the decays column.** A match is a set of particles, and one decay can hold
several. `K_S0 -> pi0 [pi0 -> gamma gamma]` has two matches in one decay if both pi0 decay that way,
one for each pair of photons. Likewise `B0 -> pi+ ...` has two in a B0 with two pi+.

| Argument | What it does |
|-|-|
| `--conjugate TABLE` | It also finds each pattern's charge conjugate, by this table of antiparticles. |
| `--stable NAME` | It keeps `=>` from passing through this particle, and may be repeated. |
| `--counts` | It prints only the counts. |
| `--total` | It ends the counts with a row for all the patterns together. |
| `-` as the event file | It reads the events from standard input. |

Before you rely on a rate, read "What can change a rate unnoticed", below.

## Writing patterns, events and tables

A pattern is a parent's name, an arrow and the parent's daughters. A daughter whose own decay
matters goes in square brackets with that decay. Each particle that a pattern asks for is a *place*,
which one of the event's particles has to fill.

| Pattern | Matches, at any depth of an event |
|-|-|
| `D0 -> K- pi+` | a D0 with exactly these two daughters, whatever becomes of them |
| `D*+ -> [D0 -> K- pi+] pi+` | a D*+ whose D0 daughter decays in just that way |
| `J/psi -> mu+ mu- ...` | a J/psi with these daughters and any others. `...` covers only its own decay |
| `J/psi -> mu+ mu- ... only gamma` | the same, if each of the others has one of the names after `only` |
| `D0 => K- pi+ pi0` | a D0 that ends up as just these three, directly or through other particles |
| `pi0` | every pi0 |

An event file has one event on each line, written like a pattern without `...` or `=>`.

The table of antiparticles has a pair on each line, such as `pi+ pi-`, or `pi0 pi0` for a particle
that is its own. A run is refused unless the table has every particle in the patterns, and each
`--stable` one, since a guess that a particle is its own antiparticle would silently lose matches.

In both files, lines end with LF or CR LF. A file with a bare CR between its lines is refused.

A comment runs from `#` to the end of its line. Once a pattern, an event or a pair has begun, the
`#` needs a space, a tab or the end of the line after it, so `J/psi -> mu+ mu- #gamma` is refused.
Before anything has begun, any `#` starts a comment, as in `#run 7`.

Names are compared exactly. A name needs a letter or a digit, and can't contain spaces, control or
invisible characters, `[`, `]`, `#`, `->`, `=>`, `...`, or a typeset arrow or ellipsis such as `→`
or `…`. So `psi(2S)`, `π⁺` and `-211` are all names, and `D0 -> K- + pi+` is refused. `only` is a
name too, except straight after `...`.

## Counting a final state

`=>` passes through resonances, and `... only gamma` lets in extra photons but no other extras. For
example,

    out/decays examples/final_states.txt --conjugate examples/antiparticles.txt \
      'D0 => K- pi+ pi0 ... only gamma'

reads

    D0 -> K- pi+ pi0
    D0 -> [rho+ -> [pi0 -> gamma gamma] pi+] K-
    anti-D0 -> [K*+ -> K+ pi0 gamma] pi- gamma
    D0 -> K- pi+ pi0 [pi0 -> gamma gamma]

and prints

    line 1, pattern 1: D0#0 => K-#1 pi+#2 pi0#3
    line 2, pattern 1: D0#0 => K-#6 pi+#5 pi0#2 via rho+#1
    line 3, pattern 1 (conjugate): anti-D0#0 => K+#2 pi-#5 pi0#3 via K*+#1
    events read: 4
    matches  conjugates  decays  events  pattern
          3           1       3       3  1: D0 => K- pi+ pi0 ... only gamma

After `=>`, the daughters may lie at any depth below their parent, but not below one another. The
particles in between are *passed through*, and are listed after `via`. A decay's *extras* are the
other direct daughters of its parent and of those particles. An extra goes by its own name, whatever
becomes of it, so the second pi0 on line 4 isn't two extra photons. Neither extras nor
passed-through particles are part of a match.

`=>` never passes through a particle with the name of that decay's parent, since generators write
copies. Nor does it pass through one that's named by `--stable`, which may be repeated and covers
every pattern. So `--stable K_S0` keeps `D+ -> [K_S0 -> pi+ pi-] pi+` out of `D+ => pi+ pi+ pi-`.
With `--conjugate`, both rules cover the antiparticle too. Such a particle may still fill a place,
have its own decay declared, or be an extra.

## A total for several modes

`--total` ends the counts with a row for all the patterns together. For example,

    out/decays examples/modes.txt --counts --total 'J/psi -> e+ e-' 'J/psi -> mu+ mu-'

reads

    J/psi -> e+ e-
    J/psi -> mu- mu+
    X -> [J/psi -> mu+ mu-] [J/psi -> e- e+]
    J/psi -> pi+ pi- pi0

and prints

    events read: 4
    matches  conjugates  decays  events  pattern
          2           0       2       2  1: J/psi -> e+ e-
          2           0       2       2  2: J/psi -> mu+ mu-
          4           0       4       3  total

**The total can be less than the sum of the rows,** since its columns mean what they do in any row.
Line 3 has both modes, and is one event. Likewise, particles that fit two patterns are one match,
and a particle at the top of two patterns' matches is one decay. A match is a conjugate in the total
only if it fits none of the patterns as they're written.

## Errors and warnings

A mistake in a pattern, the table, a `--stable` name or an event stops the run with exit code 1,
says where it is, and prints no counts. A wrong option or a file that can't be read exits with 2.
A second `--conjugate` is a wrong option, even if it names the same table.

A slip can make another valid name, as in `D0->K-pi+`, and then it counts 0. So after the counts,
even with `--counts`, standard error gets a line for each name in a pattern that no event has at any
depth:

    decays: warning: pattern 1: K-pi+ is in no event

They go by pattern, and then in the order that the names are written, once for each pattern. Words
in comments aren't in an event. A rare particle may really be absent, so the exit code stays 0. A
run that prints no counts gives no warnings. The `--stable` names are warned of in the same way,
after the patterns' names.

A table that has `anti-D0` loses the conjugates in events that spell it `D0bar`. So with
`--conjugate`, if the events have just one of a name and its antiparticle, the absent one gets this
line, whichever of the two you wrote:

    decays: warning: pattern 1: anti-D0 is in no event, though its antiparticle D0 is

It comes once for each pair, in the place of the first of the two that's written. If both are
absent, each that you wrote gets the shorter line. A small sample, or one of a single charge, gets
this warning with nothing wrong.

## What can change a rate unnoticed

None of these is an error, and none has a warning of its own.

In the patterns:
- **With `--conjugate`, `=>` stops at a mixed meson,** so the mixing has to be written out. In the
  event `D0 -> [anti-D0 -> K+ pi-]`, `D0 => K+ pi-` counts 1 without `--conjugate` and 0 with it.
  `D0 -> [anti-D0 => K+ pi-]` counts 1 either way.
- **A bare name counts each of a generator's copies, and `=>` counts only the last.** In
  `Z -> [Z -> [Z -> mu+ mu-]]`, `Z` counts 3 decays and `Z => mu+ mu-` counts 1.
- **A sub-decay of a copied particle is missed unless the decay above it has `=>` too.** In
  `H -> [Z -> [Z -> mu+ mu-]] [Z -> e+ e-]`, `H -> [Z => mu+ mu-] [Z => e+ e-]` counts 0, and
  `H => [Z => mu+ mu-] [Z => e+ e-]` counts 1.
- **A copy of a daughter makes a second match,** though not a second decay.
  `Z => mu+ mu- ... only gamma` has two in `Z -> mu+ [mu- -> mu- gamma]`, one for each mu-.
- **`=>` with `... only gamma` lets in a resonance's photon too.** `B- => D0 pi- ... only gamma`
  counts `B- -> [D*0 -> D0 gamma] pi-`, unless you give `--stable 'D*0'`.
- **A total counts one final state twice if it's under two different parents.** In
  `Z -> [J/psi -> e+ e-]`, `Z => e+ e-` and `J/psi -> e+ e-` make a total of 2 decays.

In the event file:
- **An event that's wrapped onto a second line is read as two events.** If `D0 -> K- pi+ pi0` has
  its pi0 on the next line, it counts as `D0 -> K- pi+`, even if that line is indented.
- **A file that was cut short in its last line may pass for a whole one,** since a last line with no
  line end is read as it stands. `D0 -> K- pi+ pi0`, cut before the pi0, counts as `D0 -> K- pi+`.
- **A line that begins `#Upsilon(4S)` is skipped** as a comment.
- **A name that's misspelt on only some lines loses their matches.** A name is only warned of if no
  event has it.

## What can be slow

- **A search may have many matches.** Each is listed and held in memory, even with `--counts`. `=>`
  with `...` picks from all that lies below the parent, and ten pi+ out of twenty make 184,756
  matches, in a second or two. Ten out of forty won't fit in memory. `--total` also keeps the
  particles of every pattern's matches until the end of their event.
- **A decay may have many different daughters with particles to spare,** after `=>` or with `only`.
  The work can double with each one, even if nothing matches. Twenty names, each with two particles
  to choose from, can take 3 seconds and 1 GB. Depth is cheap, and so are identical daughters,
  unless the next case applies.
- **Sibling decays may differ, but fit the same particles.** They're tried in every arrangement, so
  ten `[a -> b]` beside ten `[a -> b ...]` can take 10 seconds for one match. A bare `a` is such a
  sibling too, and hundreds of them can take minutes beside one `[a -> b]` that has a choice.
- **Printing the matches of a deep event is slow,** since each line lists all that it passes
  through. `--counts` avoids that.

## The library

Add it to your own Stet project with `stet add THIS_FOLDER lab/decays`, where `lab` is any name.

```stet
import lab/decays { Counts, Event, Pattern, Pool, Search }
import lab/decays/notation

fn main() {
  table = notation.parse_table("D0 anti-D0\nK+ K-\npi+ pi-")
  search = Search.with_conjugate(notation.parse_pattern("D0 -> K- pi+"), table)

  var event = Event.new("anti-D0")
  event.add_daughter(decays.root, "pi-")
  event.add_daughter(decays.root, "K+")

  for found in search.find(event) {
    // The particles come in the pattern's order, so this prints [0, 2, 1] true.
    Console.print("{found.placement.particles()} {found.is_conjugate}")
  }

  // This is `D0 => K- pi+ pi0 ... only gamma`.
  final_state = Pattern {
    name: "D0",
    daughters: ["K-", "pi+", "pi0"].map(name => Pattern { name }),
    may_pass_through: true,
    allows_extras: true,
    only: ["gamma"],
  }

  resonant = notation.parse_event("D0 -> [rho+ -> pi+ pi0] K- gamma")
  for found in Search.new(final_state, stable: ["K_S0"]).find(resonant) {
    // This prints [0, 4, 2, 3] via [1].
    Console.print("{found.placement.particles()} via {found.placement.passed_through(resonant)}")
  }

  // Both searches find the same particles in the first event, so this prints 2 matches in 2 events.
  modes = [search, Search.with_conjugate(notation.parse_pattern("D0 => K- pi+ ..."), table)]
  var total = Counts {}
  for collision in [event, resonant] { total.add(Pool.of(modes, collision).counts()) }
  Console.print("{total.matches} matches in {total.events} events")
}
```

`Search.new(pattern)` leaves out the conjugate. A `Pattern` and a `Table` can be built without text
too, and `Counts` adds up the columns above: its `find_and_add(search, event)` counts an event's
matches and returns them. `Search.with_conjugate` takes `stable` too. A `Pattern` with `only` needs
`allows_extras` and at least one daughter.

A `Pool` takes several searches' matches in one event together, as `--total` does. `Pool.of` runs
the searches. If you already have their matches, `add` each list to a `Pool.new()`. Each event needs
a pool of its own, since particles are only known by their positions.

## What's proved, and what's tested

These are proved of the library, for every event, pattern and table, whenever the call returns:
- Every real match is found: any set of particles that fits the pattern, or its conjugate if that
  was asked for, is among the matches, whichever daughter fills which place.
- Each match that a search returns fits the pattern, or fits its conjugate if it's marked as one.
- A match is marked as a conjugate just when its particles don't fit the pattern as it's written.
- No two of those matches hold the same particles.
- No particle fills two places in one match.
- No daughter of a matched decay lies below another. Every particle below its parent is passed
  through, or is at or below a daughter or an extra that the decay allows.
- No two matches of a declared decay differ only in their top particle.
- A search's `=>` stops at just the parent's name and the stable names, and at their antiparticles
  if conjugates are wanted.
- `passed_through` has just the particles between a match's parents and their daughters.
- `Counts.find_and_add` adds one event's matches, conjugates, decays and events to the counts, just
  as those columns are defined under "A first run".
- `Pool.of(searches, event).counts()` gives the same four counts for all the searches together. A
  match, a decay or an event counts once, however many searches find it. A match is a conjugate just
  when it fits none of the patterns as they're written. `Counts.add` adds the counts to a total.
- A pool's counts don't change if its searches are reordered or repeated. With one search, they're
  that search's own counts.
- A conjugate has every name swapped as the table says, at every depth, and nothing else changed.
  Conjugating fails just when the table lacks a name, and doing it twice gives the pattern back.
- Adding a daughter to an event, or a pair to a table, adds that and changes nothing else.

These are proved of the command:
- It makes no table of counts unless the event file was read to the end, with no failed read, and no
  line, pattern, table or stable name was refused.
- A name is listed as missing just when none of the events that were checked has it, and either you
  wrote it, or you wrote its antiparticle and some event has that. It's listed once for each
  pattern, and once for the stable names. So with a table, one of a pair that you gave is listed
  whenever either is absent, and neither is when both are there.
- It gives no warnings unless it has made the table of counts, and no write to standard output has
  failed. Its exit code is then 0.

This is where the proofs stop:
- They don't cover what the command prints. That it prints the library's matches, counts and total,
  and warns of the missing names, is only tested.
- `Counts.add_event` and `Pool.add` trust you to give them matches from just one event.
- "Fits" means `fits` in src/fitting.stet, with `is_final_state` in src/final_states.stet, which
  are short enough to read. They share `may_pass` and `may_leave`, in src/patterns.stet, with the
  search. That they mean what the notation above says is tested, by the model below.
- They start from an event, a pattern and a table, and not from their text. So that the readers
  refuse all that they don't understand is only tested.
- They don't say that a call returns. One with a vast number of matches can run out of time or
  memory, and a pattern that's built in code can be too deep for the stack. An index or a count that
  went out of range would be caught at run time, and stop the program. So would a final state that
  lacked a daughter for one of its places.
- Nor do they say how long it takes.

These are only tested:
- The notation is read as it's described above. The readers of events, patterns and tables are
  compared with a separate model on every short text made of the notation's pieces, and the first
  two also on realistic lines with any part cut out or replaced. Whatever they accept has to keep
  every word. Every Unicode character is tried in a name and after a `#`. Other line ends than LF
  and CR, and typeset marks, are tried by example.
- The matches and their particles come in the order that NOTES.md gives. The search and its counts
  are compared with a brute-force model on all small trees of two charged species below a neutral
  root, and on 3,000 larger ones with shuffled daughters. So are `=>`, `only`, stable names and
  what's passed through, on those small trees and 10,000 larger ones.
- The command gives every line and stable name to every pattern and to the list of missing
  names, and prints what it found, in order. Its counts and its warnings are compared with that
  model's on generated files. The printed matches with their arrows, the other messages and the exit
  codes are tried by example.
- `--total` pools every pattern's matches in each event, and changes nothing else that's
  printed. On generated files, its row is compared with the model's, and the rest with a run without
  it.
- The search drops dead ends early, and only looks into a daughter for a place that it can
  have. Both only affect its speed. test/speed.sh limits the time of searches with large sub-decays
  or hundreds of identical daughters, after either arrow and with `only`.
