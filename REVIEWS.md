# Reviews

## 2027-01-07, at 4a0ebcc
I found no wrong count, lost match or panic, and one case that's far too slow.

### Bug: two identical sub-decays take minutes when one holds nearly all the matches
The input is one event of 41 particles, with a large jet and a small one:

    big=$(for i in $(seq 16); do printf 'pi+ pi- '; done)
    jet='[jet => pi+ pi+ pi+ pi- pi- pi- ...]'
    echo "Z -> [jet -> $big] [jet -> pi+ pi- pi+ pi- pi+ pi-]" |
      out/decays - --counts "Z -> $jet $jet"

It should print 313,600 matches in a few seconds. README.md says that 184,756 take a second or two
and that identical daughters are cheap, and it lists only sibling decays that *differ* as slow. With
the small jet renamed `q`, in the event and the pattern, the same matches take 1.7 s.

The count was right, but it took **142 s**, or 62 s with the small jet first in the event. The time
grows about as the square of the matches: 12 pairs of pions make 48,400 in 3.9 s, and 14 make
132,496 in 28 s. Ordinary exclusive decays are nowhere near this.

### For the owner to decide
These follow README.md or NOTES.md, but each can change a rate, with exit code 0 and no warning.
1. **A file that's cut short in its last line can give a false match.** Two lines of
   `D0 -> K- pi+ pi0`, cut to 29 bytes, count one `D0 -> K- pi+`. That sits badly with rule 6 of
   NOTES.md. Should a missing last line end be warned of?
2. **An event that's wrapped onto a second line can too.** `D0 -> K- pi+`, and then an indented
   `pi0`, are two events and one `D0 -> K- pi+`. Should a line that's just a name be warned of?
3. **`--conjugate` can take a match away.** In the mixed decay `D0 -> [anti-D0 -> K+ pi-]`,
   `D0 => K+ pi-` counts 1 without it and 0 with it, since `=>` then stops at the antiparticle.
4. **A total can count one final state twice.** In that event, without `--conjugate`, `D0 => K+ pi-`
   and `anti-D0 => K+ pi-` total 2 decays. So do `Z => e+ e-` and `J/psi -> e+ e-` in
   `Z -> [J/psi -> e+ e-]`. NOTES.md says so, but README.md doesn't.
5. **An event that begins `#Upsilon(4S)` is skipped** as a comment.

Also, a second `--conjugate` silently replaces the first table. And there's no limit on the matches
that are held, even with `--counts`: ten pi+ out of 24 took 2.5 GB.

### What I tried
- 45,000 random runs, with 1.5 million matches, against my own brute-force model. They mixed `->`,
  `=>`, `...`, `only`, `--stable`, `--conjugate` and `--total`. The matches, their conjugate marks
  and order, the rows, the totals and the warnings all agreed.
- Odd text: byte-order marks, CRs, NULs, Unicode and numeric names, stray `#` and `only`, and
  repeated or malformed options.
- Files: a link, a folder, a full disk, closed streams, one replaced, grown or truncated while being
  read, and the output piped or appended to the input.
- Size: 5 million daughters, an event 2 million deep, patterns 1,000 and 1,001 deep, 1,000 patterns
  in a total, and README.md's slow cases of many matches, many names and differing siblings.
- The library from another project, with an event that's built out of order, and pools of no
  searches, repeated ones and ones with and without conjugates.
