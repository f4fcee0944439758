# Reviews

## 2027-01-07, at 4a0ebcc
I found no wrong count, lost match or panic, and one case that's far too slow.

### Bug: two identical sub-decays take minutes when one holds nearly all the matches
The input is one event of 41 particles, with a large jet and a small one:

    big=$(for i in $(seq 16); do printf 'pi+ pi- '; done)
    jet='[jet => pi+ pi+ pi+ pi- pi- pi- ...]'
    echo "Z -> [jet -> $big] [jet -> pi+ pi- pi+ pi- pi+ pi-]" |
      out/decays - --counts "Z -> $jet $jet"

It should print 313,600 matches in a few seconds. README.md says that 184,756 take a second or two
and that identical daughters are cheap, and it lists only sibling decays that *differ* as slow. With
the small jet renamed `q`, in the event and the pattern, the same matches take 1.7 s.

The count was right, but it took **142 s**, or 62 s with the small jet first in the event. The time
grows about as the square of the matches: 12 pairs of pions make 48,400 in 3.9 s, and 14 make
132,496 in 28 s. Ordinary exclusive decays are nowhere near this.

### For the owner to decide
These follow README.md or NOTES.md, but each can change a rate, with exit code 0 and no warning.
1. **A file that's cut short in its last line can give a false match.** Two lines of
   `D0 -> K- pi+ pi0`, cut to 29 bytes, count one `D0 -> K- pi+`. That sits badly with rule 6 of
   NOTES.md. Should a missing last line end be warned of?
2. **An event that's wrapped onto a second line can too.** `D0 -> K- pi+`, and then an indented
   `pi0`, are two events and one `D0 -> K- pi+`. Should a line that's just a name be warned of?
3. **`--conjugate` can take a match away.** In the mixed decay `D0 -> [anti-D0 -> K+ pi-]`,
   `D0 => K+ pi-` counts 1 without it and 0 with it, since `=>` then stops at the antiparticle.
4. **A total can count one final state twice.** In that event, without `--conjugate`, `D0 => K+ pi-`
   and `anti-D0 => K+ pi-` total 2 decays. So do `Z => e+ e-` and `J/psi -> e+ e-` in
   `Z -> [J/psi -> e+ e-]`. NOTES.md says so, but README.md doesn't.
5. **An event that begins `#Upsilon(4S)` is skipped** as a comment.

Also, a second `--conjugate` silently replaces the first table. And there's no limit on the matches
that are held, even with `--counts`: ten pi+ out of 24 took 2.5 GB.

### What I tried
- 45,000 random runs, with 1.5 million matches, against my own brute-force model. They mixed `->`,
  `=>`, `...`, `only`, `--stable`, `--conjugate` and `--total`. The matches, their conjugate marks
  and order, the rows, the totals and the warnings all agreed.
- Odd text: byte-order marks, CRs, NULs, Unicode and numeric names, stray `#` and `only`, and
  repeated or malformed options.
- Files: a link, a folder, a full disk, closed streams, one replaced, grown or truncated while being
  read, and the output piped or appended to the input.
- Size: 5 million daughters, an event 2 million deep, patterns 1,000 and 1,001 deep, 1,000 patterns
  in a total, and README.md's slow cases of many matches, many names and differing siblings.
- The library from another project, with an event that's built out of order, and pools of no
  searches, repeated ones and ones with and without conjugates.

## 2027-01-07, a second look, at 0af7f79
I found no wrong count, lost match or panic, and two more cases that are far too slow. The code
hasn't changed since the review above, so its bug and its questions still stand. Both inputs use

    rep() { for i in $(seq $2); do printf '%s ' "$1"; done; }

### Bug 1: a large `=>` decay inside another `=>` takes minutes
The input is one event of 986 particles, in which the top quark fits its sub-decay in just one way:

    jet="[b -> $(rep '[pi0 -> gamma gamma]' 300)]"
    echo "pp -> [t -> [W+ -> mu+ nu] $jet] $(rep 'pi+ pi-' 40)" |
      out/decays - --counts 'pp => [t => mu+ nu ...] pi+ pi+ pi- pi- ...'

It should count 608,400 matches in a few seconds. With `pp ->` in the pattern, the same matches take
1.0 s, and with a bare `t` there are as many in 1.7 s. README.md says that 184,756 take a second or
two, and its other slow cases don't apply.

The count was right, but it took **117 s**. The time grows as the matches times the size of the jet,
though nothing in the jet is part of a match: with 30 pi0 it's 19 s. It shows with fewer matches
too. In a mixed event of about 1,600 particles, `pp => [t => mu+ nu ...] pi+ pi- ...` took 4 s for
22,968 matches, against 0.04 s with a bare `t`.

### Bug 2: hundreds of identical daughters, with two to spare, take minutes after `->`

    echo "X -> $(rep gamma 302)" | out/decays - --counts "X -> $(rep gamma 300) ..."

It should count 45,451 matches in a few seconds, since README.md says that identical daughters are
cheap. With `=>` in the pattern, the same matches take 2.8 s.

The count was right, but it took **122 s**. 200 out of 202 take 22 s, and 100 out of 102 take 1.4 s.
Few users would write such a pattern, and 20 out of 26 take only 2.4 s for 230,230 matches.

### For the owner to decide
These follow the rules as they're written, but each can change a rate, with exit code 0 and no
warning.
1. **`=>` with `... only gamma` does let in other modes,** though README.md says that it "lets in
   radiated photons but no other mode". `B- => D0 pi- ... only gamma` counts
   `B- -> [D*0 -> D0 gamma] pi-`. And `B0 => K+ pi- gamma ... only gamma` has two matches in
   `B0 -> K+ pi- [pi0 -> gamma gamma]`, with one of the pi0's photons as the extra. `--stable` with
   `D*0` or `pi0` keeps them out. Should README.md say so?
2. **A table that spells an antiparticle differently from the events loses its conjugates.** With
   examples/antiparticles.txt, which has `anti-D0`, the events `D0 -> K- pi+` and `D0bar -> K+ pi-`
   count one `D0 -> K- pi+`. There's no warning, since D0 itself was seen. Should there be one?
3. **A bare name counts a generator's copies, but `=>` doesn't.** In `Z -> [Z -> [Z -> mu+ mu-]]`,
   `Z` counts 3 decays and `Z => mu+ mu-` counts 1, so a branching fraction from those rows is 1/3.
4. **A sub-decay's `=>` doesn't reach past a copy when its parent has `->`.**
   `H -> [Z => mu+ mu-] [Z => e+ e-]` counts 0 in `H -> [Z -> [Z -> mu+ mu-]] [Z -> e+ e-]`.
   With `H =>` it counts 1.

### What I tried
- 4,000 patterns that were cut out of realistic events of up to some 300 particles, with copies and
  radiated photons. In 3,946, there was a match, the total equalled the row, and the counts held when
  the daughters were shuffled or the event was mirrored. I stopped the other 54 after 3 s. Each names
  40 particles or more, and the 25 that I read have README.md's differing siblings.
- The times of one search when it's written in different ways, patterns 1,000 deep with `=>` and
  `only`, and memory over 2 million events with `=>` and `--total`, which didn't grow.
- Negative PDG numbers as patterns and `--stable` names, `--`, joined and misspelt options, an
  argument that isn't UTF-8, swapped files, gzip and UTF-16 files, and joined files with byte-order
  marks.
- Streams: signals and a connection that's reset, which print no counts, input a byte at a time,
  non-blocking pipes, 5,000 warnings to a slow reader, and a bad event after 100,000 matches.
- The library from another project, with odd patterns that are built in code, written out and read
  back, and with CR LF in tables and events.
