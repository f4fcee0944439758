# decays

A library and a small command that find particle decay patterns in event trees. Daughters match in
any order, charge conjugates are found on request, and each physical match counts once.

## The command

    stet release
    out/decays examples/events.txt --conjugate examples/antiparticles.txt \
      'D*+ -> [D0 -> K- pi+] pi+' 'K_S0 -> pi+ pi-'

prints

    line 2, pattern 1: D*+#1 -> [D0#2 -> K-#3 pi+#4] pi+#5
    line 3, pattern 1 (conjugate): D*-#1 -> [anti-D0#3 -> K+#5 pi-#4] pi-#2
    line 3, pattern 2: K_S0#7 -> pi+#9 pi-#8
    line 4, pattern 2: K_S0#6 -> pi+#7 pi-#8
    events read: 4
    matches  conjugates  decays  events  pattern
          2           1       2       2  1: D*+ -> [D0 -> K- pi+] pi+
          2           0       2       2  2: K_S0 -> pi+ pi-

`#3` is a particle's position in its line, from 0. `--counts` prints only the counts, and `-` reads
the events from standard input.

| Column | Counts |
|-|-|
| matches | the different sets of particles that fit, conjugates included |
| conjugates | those of the matches that fit only the conjugate |
| decays | the particles at the top of a match, once each, however many matches they hold |
| events | the events with at least one match |

**Take a rate from the decays column.** A match is a set of particles, and one decay can hold
several. `K_S0 -> pi0 [pi0 -> gamma gamma]` has two matches in one decay if both pi0 decay that way,
one for each pair of photons. Likewise `B0 -> pi+ ...` has two in a B0 with two pi+.

A mistake in a pattern, the table or an event stops the run with exit code 1, says where it is, and
prints no counts. A wrong option or a file that can't be read exits with 2.

A slip can make another valid name, as in `D0->K-pi+`, and then it counts 0. So after the counts,
even with `--counts`, standard error gets a line for each name in a pattern that no event has at any
depth:

    decays: warning: pattern 1: K-pi+ is in no event

They go by pattern, and then in the order that the names are written, once for each pattern. With
`--conjugate`, a name is only missing if its antiparticle is too. Words in comments aren't in an
event. A rare particle may really be absent, so the exit code stays 0. A run that prints no counts
gives no warnings.

## Notation

| Pattern | Matches, at any depth of an event |
|-|-|
| `D0 -> K- pi+` | a D0 with exactly these two daughters, whatever becomes of them |
| `D*+ -> [D0 -> K- pi+] pi+` | a D*+ whose D0 daughter decays in just that way |
| `J/psi -> mu+ mu- ...` | a J/psi with these daughters and any others. `...` covers only its own decay |
| `pi0` | every pi0 |

An event file has one event on each line, written like a pattern without `...`. The table of
antiparticles has a pair on each line, such as `pi+ pi-`, or `pi0 pi0` for a particle that is its
own. It has to list every particle in the patterns. In both files, lines end with LF or CR LF. A
file with a bare CR between its lines is refused.

A last line with no line end is read as it stands. **So a file that was cut short there may pass for
a whole one, and give a false match:** `D0 -> K- pi+ pi0`, cut before the pi0, counts as
`D0 -> K- pi+`.

A comment runs from `#` to the end of its line. Once a pattern, an event or a pair has begun, the
`#` needs a space, a tab or the end of the line after it, so `J/psi -> mu+ mu- #gamma` is refused.
Before anything has begun, any `#` starts a comment, as in `#run 7`. **So a line that begins
`#Upsilon(4S)` is skipped too.**

Names are compared exactly. A name needs a letter or a digit, and can't contain spaces, control or
invisible characters, `[`, `]`, `#`, `->`, `...`, or a typeset arrow or ellipsis such as `→` or `…`.
So `psi(2S)`, `π⁺` and `-211` are all names, and `D0 -> K- + pi+` is refused.

## The library

Add it to your own Stet project with `stet add THIS_FOLDER lab/decays`, where `lab` is any name.

```stet
import lab/decays { Event, Search }
import lab/decays/notation

fn main() {
  table = notation.parse_table("D0 anti-D0\nK+ K-\npi+ pi-")
  search = Search.with_conjugate(notation.parse_pattern("D0 -> K- pi+"), table)

  var event = Event.new("anti-D0")
  event.add_daughter(decays.root, "pi-")
  event.add_daughter(decays.root, "K+")

  for found in search.find(event) {
    // The particles come in the pattern's order, so this prints [0, 2, 1] true.
    Console.print("{found.placement.particles()} {found.is_conjugate}")
  }
}
```

`Search.new(pattern)` leaves out the conjugate. A `Pattern` and a `Table` can be built without
text too, and `Counts` adds up the columns above: its `find_and_add(search, event)` counts an
event's matches and returns them.

## What's proved, and what's tested

Proved of the library, for every event, pattern and table, whenever the call returns:
- Every real match is found: any set of particles that fits the pattern, or its conjugate if that
  was asked for, is among the matches, whichever daughter fills which place.
- Each match that a search returns fits the pattern, or fits its conjugate if it's marked as one.
- A match is marked as a conjugate just when its particles don't fit the pattern as it's written.
- No two of those matches hold the same particles.
- No particle fills two places in one match.
- `Counts.find_and_add` adds to each of the four counts just what the table above says, for its
  event. `Counts.add_event` adds up the list that it's given, and trusts that to be one event's
  matches.
- A conjugate has every name swapped as the table says, at every depth, and nothing else changed.
  Conjugating fails just when the table lacks a name, and doing it twice gives the pattern back.
- Adding a daughter to an event, or a pair to a table, adds that and changes nothing else.

Proved of the command:
- It only writes up its counts once the event file has been read to the end, with no failed read,
  and with no line, pattern or table refused.
- Its list of a pattern's missing names has just those that are in none of the events that the list
  was given, once each. With a table, an event that has the antiparticle counts too.
- It only goes on to the warnings once it has written up the counts with no failed write, and then
  its exit code is 0.

Where the proofs stop:
- "Fits" means `fits` in src/placements.stet, which is short enough to read. That it means what the
  notation above says is tested, by the model below.
- They start from an event, a pattern and a table, and not from their text. So that the readers
  refuse all that they don't understand is only tested.
- They don't say that a call returns. One with a vast number of matches can run out of time or
  memory, and a pattern that's built in code can be too deep for the stack. An index or a count that
  went out of range would be caught at run time, and stop the program.
- Nor do they say how long it takes. Sibling decays that differ only in their `...` are tried in
  every arrangement, so ten `[a -> b]` beside ten `[a -> b ...]` can take 10 seconds for one match.

Only tested:
- Reading the notation. The readers of events, patterns and tables are compared with a separate
  model on every short text made of the notation's pieces, and the first two also on realistic lines
  with any part cut out or replaced. Whatever they accept has to keep every word. Every Unicode
  character is tried in a name and after a `#`. Other line ends than LF and CR, and typeset marks,
  are tried by example.
- The order of the matches and of their particles. The search and its counts are compared with a
  brute-force model on all small trees of two charged species below a neutral root, and on 3,000
  larger ones with shuffled daughters.
- That the command gives every line to every pattern and to the list of missing names, and prints
  what it found, in order. Its counts and warnings are compared with that model's on generated
  files. The printed matches, the other messages and the exit codes are tried by example.
- That the search drops dead ends early, and only looks into a daughter for a place that it can
  have. Both only affect its speed.
