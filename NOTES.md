# Notes

## Open questions
- **When are two matches the same physical match?** We say: when they hold the same particles of
  the event. So one decay can still hold several matches, if the pattern picks out only part of it.
  `B0 -> pi+ ...` has two in a B0 with two pi+. `K_S0 -> pi0 [pi0 -> gamma gamma]` has two if both
  pi0 decay that way, since the photons differ. Dropping one would lose a real match, so both are
  reported, and the counts also give the number of decays, in which each parent counts once.
- **What is the conjugate of a particle that the table leaves out?** We refuse to conjugate the
  pattern. Guessing that it's its own antiparticle would silently lose matches.
- **Does a last line with no line end mean that the file was cut short?** We say no, and read it,
  since files written by hand often end that way. So a file that was cut where its last line still
  makes sense is counted as it stands, and `D0 -> K- pi+ pi0`, cut before the pi0, is a false match
  for `D0 -> K- pi+`. The layout has no end mark to show the cut.
- **Should a name that is in no event be reported?** We say nothing, since a rare particle may
  really be absent. So a slip that makes another valid name gives a count of 0, as `D0->K-pi+` does,
  or `K−` with a typeset minus. The alternative is a warning on standard error.

## Rules that must always hold
1. Every real match is found, whatever order the event or the pattern lists its daughters in.
2. Every match that I'm given really fits my pattern, or its conjugate if I asked for that.
3. The same particles are never counted twice, whether by swapping identical daughters or by
   conjugating a pattern that is its own mirror image.
4. No particle fills two places in one match.
5. Conjugation swaps every particle at every depth as my table says, and changes nothing else.
6. I never get counts from a file that was only partly understood.
7. Once a pattern or an event has begun, a particle that I write with a leading `#` is never
   silently dropped.

## Other rules
- A pattern's daughters are direct daughters. An intermediate resonance is never skipped.
- A decay names at least one daughter, so `K+ -> ...` is refused. There's no way to ask that a
  particle doesn't decay.
- Patterns are counted separately, so the same particles can count under two of them. Two matches
  may share some particles.
- `--conjugate` applies to every pattern of the run.
- The table may repeat a pair, but not give a particle two antiparticles.
- A `#` straight after a name is refused, so that a printed match isn't misread as a bare name.
  Whatever follows that `#`, the message says that a comment needs a space first.
- Private-use and unassigned characters count as invisible, so a name can't have them.
- Whatever else some programs end a line with is refused as a bare CR is, even in a comment: NUL,
  VT, FF, FS, GS, RS, U+0085, U+2028 and U+2029. A CR or an FF is let through if only spaces follow
  it. Straight after a comment's `#`, such a CR counts as the end of the line, and an FF doesn't.
- A pattern may run over several lines, and so may the one event that `parse_event` is given.
- Matches are printed by event, then by pattern, then by top particle. Those from before a bad event
  have already been printed when the run stops.
- A written pattern may nest 1,000 decays, which keeps it within the stack. Events have no limit.
- Events are read one at a time, but all of one pattern's matches in one event are held in memory,
  even with `--counts`. That takes some 400 bytes for a match of five particles.
