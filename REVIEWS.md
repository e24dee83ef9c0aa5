# Reviews
Each review describes the program as it was then. All the bugs below have since been fixed. Of the points for the owner, a `#` in a name, stops for the ride home below `work` and two lines that run together are now mistakes, within the limits that README.md gives. The rest stay as they are.

## 2027-01-07, at 78d3b60

### What was tried
- 20,000 random maps with one-way links, ties, shared numbers, stops, groups, `--closed` and clashing short names, read back against a separate model. Routes, turn-offs, skipped stops, totals, "No detour" and "no ride" all agreed. No two captions matched, the page had the text's captions, and short names changed nothing else.
- Odd names (accents, Turkish, Chinese, markup, keywords, lookalikes), the largest numbers, the smallest and largest strips, and home at work.
- Each example file cut at every byte, and doubled. The output piped back in. `--html` to a link to an input, a folder and a pipe. A full standard output.
- Size: 2,000 riders on 10,000 junctions, 300 on 90,000, and 20,000 who all go by "Jan". The slowest took 3.1 s.
- Not tried: the page in a browser or on a printer.

### Bugs, worst first
**1. A second crossing in brackets is accepted, and the strips then use the closed ferry.** Take a rider with `home 1` and `work 2` on this map:

    junction 1 Zuid
    junction 2 Noord
    junction 3 Eiland
    link 1 <-> 2: 100 m, ferry Pont
    link 1 <-> 3: 100 m, ferry Pont (bridge Brug)
    link 3 <-> 2: 50 m
    link 1 <-> 2: 900 m

- Right: a mistake at line 5 and no strips, as for `ferry Pont and bridge Brug`. NOTES.md says that a link has at most one crossing, and that a crossing's name can't contain the word `ferry` or `bridge` in lower case except at its end.
- Seen: exit 0 and no warning. Detour A, "if ferry Pont is closed", starts over `~ ferry Pont (bridge Brug)`. With `--closed Pont`, the ride says "Closed: Pont" and takes that link too, in place of the 900 m road (rules 3 and 11). `ferry Pont (ferry Veer)` and `ferry Pont|bridge Brug` are also accepted.

**2. README.md's command for the page fails on a fresh clone (minor, and only in the README).** Run its `stet release -o out/strips`, and then its line with `--html tmp/strips.html`.
- Right: the page is saved.
- Seen: exit 3, "couldn't write the strips: tmp/strips.html: no such file or folder". With `--html out/strips.html` it works, and README.md now has that.

### For the owner to decide
Each of these was seen. All but the last two are documented, but could hurt a rider.
- **`#` in a name cuts it short without a word.** Parallel links with `ferry Pont #1` and `ferry Pont #2` become one ferry, "Pont", and the strip says "No detour". With `ferry Pont 1` one way and `ferry Pont #1` back, `--closed "Pont 1"` still sends the ride home over it. Should a `#` with no space after it be refused in a name?
- **A typing error makes another crossing.** With `ferry Hempont` and `ferry Hempond`, `--closed Hempont` rides over Hempond. Likewise, the detour for `ferry Pont` takes `ferry Pont (one-way)` or `ferry Pont Bridge Brug`. Should the map declare its crossings?
- **An everyday detour can take another crossing of the same group.** In example/, Anneke's detour for Hempont takes IJveer, though both close at "High water", and it has no detour of its own.
- **A detour can rejoin after a later crossing's alert.** On a ride 1, 2, 3, 4 with ferries on 1–2 and 3–4, detour A goes from 1 to 3 and misses the second ferry's alert at 2. Its strip doesn't say so.
- **A ride can pass a stop that it says it skips.** With links `1 <-> 3`, `3 -> 2`, `2 <-> 4` and a closed ferry on `2 -> 3`, a ride from 1 to 4 with stops at 2 and 3 says "Skips the stop at 3", and then goes through 3.
- **Sets for different closures share captions.** Anneke's rides for `--closed Hempont` and `--closed IJveer` differ, and both begin `Anneke work* 1/2`.
- **The mistake that's reported isn't always the earliest.** With a bare `short` on line 2 and an unknown stop on line 4, it reports line 4. NOTES.md says "the first problem".
- **A blank Braille character (U+2800) isn't refused as invisible.** Two junctions `1 Dam`, one with that character after it, look the same on a strip. Nobody is likely to type it.

## 2027-01-07, a second review, at 2e1cb98
The code hasn't changed since the review above, whose first bug is still there. This one looked where that one didn't.

### What was tried
- The page at 1,424 sizes, including every width and every panel length, measured by DejaVu Sans Mono's letter widths. No text ran off a strip, over a fold or into other text, and no pieces overlapped or left their sheet.
- 2,000 random maps with up to 12 stops a rider, comparing one run with another: a second map merged in, junctions shuffled, riders printed one at a time, distances times 1,000, and a group closed in place of its members. All agreed.
- 15,000 copies of the example with words dropped, replaced or given odd characters. None panicked, and none that was refused printed a strip.
- The check for names that are too alike, with 6,678 pairs that differ in a letter's case, a mark, a space or punctuation.
- Options that are reordered, empty or not UTF-8. Input from pipes, in UTF-16 and in Latin-1. `--html` to a hard link to the map, to a dangling link, with a write that fails, from two runs at once, and killed 60 times. The file was always the old one or a whole new one.
- A stop halfway over a bridge, two alerts at one junction, and a stop made before and after an island.
- Size, with 1,000 ferries at dead-end ramps among 12,000 junctions. 2,000 riders took 7 s, and a 780 km ride with 50 stops 0.4 s. On a map nine times as large, 300 riders took 21 s. Only rides that nobody commutes were slower: 9,700 km with 100 stops took 57 s, and one with 200 stops was ended after 100 s.
- Still not tried: the page in a browser or on a printer, as neither was at hand. So page breaks and fallback fonts are unchecked.

### Bugs, worst first
**1. Some rare letters with a stroke or a mark make a second crossing (minor, as no Dutch name has them).** Take a rider with `home 1` and `work 2`, and `--closed Sala`, on this map. The letter in line 4 is U+026B, an l with a tilde through it, which looks like the Polish ł.

    junction 1 Zuid
    junction 2 Noord
    link 1 -> 2: 100 m, ferry Sala
    link 2 -> 1: 100 m, ferry Saɫa
    link 1 <-> 2: 900 m

- Right: a mistake at line 4 and no strips, as for `Sała` and `Šala`. NOTES.md says that "a stroke (ø, ł) or any mark on a letter counts as an accent", so rule 8 applies.
- Seen: exit 0 and no warning, and the ride home takes the ferry. The same goes for `Ꞩala` (U+A7A8, S with a stroke). In all, about 150 Latin letters with a stroke, hook, tail or the like get past the check, mostly phonetic or historical ones.

### For the owner to decide
Each of these was seen. None is ruled out by README.md or NOTES.md, but each could hurt a rider.
- **Stops for the ride home that are written after `work`, in riding order, are taken backward.** On a road 1, 2, 3, 4, the lines `home 1`, `work 4`, `stop-to-home 3`, `stop-to-home 2` give the ride home 4, 3, 2, 3, 2, 1, with no warning. Should a stop after the `work` line be refused?
- **Two lines that run together can make a new crossing.** If a line break is lost, as when `cat` joins a file that doesn't end in one, `link 2 -> 1: 100 m, ferry Pontlink 1 <-> 2: 900 m` is accepted. The road is lost, and `--closed Pont` sends the ride home over that ferry. Should a crossing's name be refused if it has `:` or `->`, as a place's and a group's are?
- **Two different bridges with one name are one crossing.** With a `bridge Spoorbrug` on the ride and another on the only way around, 5 km off, the strip says "No detour if Spoorbrug is closed".
- **The last useful junction can have a far longer detour than the one before it.** With `1 -> 2: 100 m`, `2 <-> 3: 100 m, ferry Pont`, `1 <-> 3: 500 m` and `2 <-> 3: 40000 m`, the ride from 1 to 3 has its alert at 2, for 40,100 m in all. Turning off at 1 would make it 500 m.
- **A detour keeps a stop at any cost.** With `1 <-> 2: 100 m, ferry Pont`, `1 <-> 3: 500 m` and `2 <-> 3: 40000 m`, the 700 m ride from 1 to 3 with a stop at 2 has a detour of 80,500 m, which passes work after 500 m. SPEC.md calls the stops "preferred".
- **Keeping one stop can cost several.** With `1 -> 2`, `2 -> 5`, `1 -> 3`, `3 -> 4`, `4 -> 5` and a closed ferry on `2 -> 3`, the ride from 1 to 5 keeps its stop at 2 and skips those at 3 and 4, though it could have made both in its place.
