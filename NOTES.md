# Notes

## Open questions
None.

## Rules that must always hold
1. Every real match is found, however its particles are reached, and whatever order the event or the
   pattern lists its daughters in.
2. Every match that I'm given really fits my pattern, or its conjugate if I asked for that.
3. The same particles are never counted twice, whether by swapping identical daughters, by reaching
   them in another way, by conjugating a pattern that is its own mirror image, or by totaling
   patterns that overlap.
4. No particle fills two places in one match.
5. Conjugation swaps every particle at every depth as my table says, and changes nothing else.
6. I never get counts from a file that was only partly understood.
7. Once a pattern or an event has begun, a particle that I write with a leading `#` is never
   silently dropped.
8. I'm warned of just those names that no event has. With conjugates, I'm warned whenever a name that
   I gave, or its antiparticle, is in no event, and never when both are there. A warning never
   changes a match, a count or the exit code.
9. No daughter of a matched decay lies below another, and the decay leaves nothing over but the
   extras that I allowed.
10. No two of one pattern's matches of a declared decay differ only in their top particle.
11. A total counts all my patterns as if they were one, in whatever order I give them. So with one
    pattern, it has that pattern's counts. Asking for it changes no match, no warning and no other
    count.

## Other rules
- A `--stable` value is a name and nothing else, so one with a space or a comment is refused. The
  table is checked first, then those values, and then the patterns.
- A decay names at least one daughter, so `K+ -> ...` is refused. There's no way to ask that a
  particle doesn't decay.
- A `Pattern` that's built in code with `only`, but with no `allows_extras` or no daughters, stops
  the program, since ignoring those names would silently change a count.
- Each pattern's row is counted separately, so the same particles can count in two rows. Two matches
  may share some particles.
- The table may repeat a pair, but not give a particle two antiparticles.
- A `#` straight after a name is refused, so that a printed match isn't misread as a bare name.
- Private-use and unassigned characters count as invisible, so a name can't have them.
- Whatever else some programs end a line with is refused as a bare CR is, even in a comment: NUL,
  VT, FF, FS, GS, RS, U+0085, U+2028 and U+2029. A CR or an FF is let through if only spaces follow
  it. Straight after a comment's `#`, such a CR counts as the end of the line, and an FF doesn't.
- A pattern may run over several lines, and so may the one event that `parse_event` is given.
- Matches are printed by event, then by pattern, then by top particle. Those from before a bad event
  have already been printed when the run stops.
- Where a match's particles could trade places, each place in turn shows the earliest that it can.
- A written pattern may nest 1,000 decays, which keeps it within the stack. Events have no limit.
- Events are read one at a time, so a long file takes no more memory than its largest event does. A
  match of five particles takes some 450 bytes.
