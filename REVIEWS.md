# Reviews

## 2027-01-07, at 78d3b60

### What was tried
- 20,000 random maps with one-way links, ties, shared numbers, stops, groups, `--closed` and clashing short names, read back against a separate model. Routes, turn-offs, skipped stops, totals, "No detour" and "no ride" all agreed. No two captions matched, the page had the text's captions, and short names changed nothing else.
- Odd names (accents, Turkish, Chinese, markup, keywords, lookalikes), the largest numbers, the smallest and largest strips, and home at work.
- Each example file cut at every byte, and doubled. The output piped back in. `--html` to a link to an input, a folder and a pipe. A full standard output.
- Size: 2,000 riders on 10,000 junctions, 300 on 90,000, and 20,000 who all go by "Jan". The slowest took 3.1 s.
- Not tried: the page in a browser or on a printer.

### Bugs, worst first
**1. A second crossing in brackets is accepted, and the strips then use the closed ferry.** Take a rider with `home 1` and `work 2` on this map:

    junction 1 Zuid
    junction 2 Noord
    junction 3 Eiland
    link 1 <-> 2: 100 m, ferry Pont
    link 1 <-> 3: 100 m, ferry Pont (bridge Brug)
    link 3 <-> 2: 50 m
    link 1 <-> 2: 900 m

- Right: a mistake at line 5 and no strips, as for `ferry Pont and bridge Brug`. NOTES.md says that a link has at most one crossing, and that a crossing's name can't contain the word `ferry` or `bridge` in lower case except at its end.
- Seen: exit 0 and no warning. Detour A, "if ferry Pont is closed", starts over `~ ferry Pont (bridge Brug)`. With `--closed Pont`, the ride says "Closed: Pont" and takes that link too, in place of the 900 m road (rules 3 and 11). `ferry Pont (ferry Veer)` and `ferry Pont|bridge Brug` are also accepted.

**2. README.md's command for the page fails on a fresh clone (minor, and only in the README).** Run its `stet release -o out/strips`, and then its line with `--html tmp/strips.html`.
- Right: the page is saved.
- Seen: exit 3, "couldn't write the strips: tmp/strips.html: no such file or folder". With `--html out/strips.html` it works, and README.md now has that.

### For the owner to decide
Each of these was seen. All but the last two are documented, but could hurt a rider.
- **`#` in a name cuts it short without a word.** Parallel links with `ferry Pont #1` and `ferry Pont #2` become one ferry, "Pont", and the strip says "No detour". With `ferry Pont 1` one way and `ferry Pont #1` back, `--closed "Pont 1"` still sends the ride home over it. Should a `#` with no space after it be refused in a name?
- **A typing error makes another crossing.** With `ferry Hempont` and `ferry Hempond`, `--closed Hempont` rides over Hempond. Likewise, the detour for `ferry Pont` takes `ferry Pont (one-way)` or `ferry Pont Bridge Brug`. Should the map declare its crossings?
- **An everyday detour can take another crossing of the same group.** In example/, Anneke's detour for Hempont takes IJveer, though both close at "High water", and it has no detour of its own.
- **A detour can rejoin after a later crossing's alert.** On a ride 1, 2, 3, 4 with ferries on 1–2 and 3–4, detour A goes from 1 to 3 and misses the second ferry's alert at 2. Its strip doesn't say so.
- **A ride can pass a stop that it says it skips.** With links `1 <-> 3`, `3 -> 2`, `2 <-> 4` and a closed ferry on `2 -> 3`, a ride from 1 to 4 with stops at 2 and 3 says "Skips the stop at 3", and then goes through 3.
- **Sets for different closures share captions.** Anneke's rides for `--closed Hempont` and `--closed IJveer` differ, and both begin `Anneke work* 1/2`.
- **The mistake that's reported isn't always the earliest.** With a bare `short` on line 2 and an unknown stop on line 4, it reports line 4. NOTES.md says "the first problem".
- **A blank Braille character (U+2800) isn't refused as invisible.** Two junctions `1 Dam`, one with that character after it, look the same on a strip. Nobody is likely to type it.
