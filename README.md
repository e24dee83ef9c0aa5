# Handlebar Junction Strips

`strips` turns commutes into narrow strips of cycle junction numbers. From a group's own map, it makes each rider a strip for the ride to work, another for the ride home, and a detour for every ferry or bridge that might be closed.

    stet release -o out/strips
    out/strips example/map.txt example/riders.txt --rider Anneke
    out/strips example/map.txt example/riders.txt --html tmp/strips.html

Without `--html`, it shows the strips as text. Each junction has the distance from the one before, and the running distance:

    |  :        +1240 m |
    | (68)       1240 m |
    | ! Hempont closed? |
    |   Take detour A   |
    |  :        +2105 m |
    | (12)       3345 m |
    | Hembrug           |
    | ~ ferry Hempont   |
    |  :         +310 m |
    | (15)       3655 m |

With `--html FILE`, it saves a page for A4 or Letter paper. Print that from a browser at 100%, cut along the solid lines and fold along the dashed ones. Strips are 36 mm wide with a fold every 80 mm, which `--width MM` and `--panel-length MM` change.

It exits with 1 for a mistake in a file or a ride that's impossible, with 2 for a wrong option or an unreadable file, and with 3 if it can't write the strips.

## The map

    junction 12 Hembrug
    junction 12 Oostzaan
    junction 15 Westpoort
    junction 68 Zaandam Dam
    link 68 <-> 12 Hembrug: 2105 m
    link 12 Hembrug <-> 15: 310 m, ferry Hempont
    link 15 -> 12 Oostzaan: 7400 m, bridge Coenbrug  # one-way
    link 12 Oostzaan <-> 68: 4100 m

Every junction has a number and a place name. Elsewhere the number is enough, unless several junctions share it. `ferry NAME` or `bridge NAME` marks an unreliable crossing, and links with the same crossing close together. `#` starts a comment.

## The riders

    rider Anneke
      home 68
      stop-to-home 12 Oostzaan
      stop 12 Hembrug
      work 15

List the stops in order from home to work. The ride home takes them in reverse, by its own shortest route. A `stop` is for both rides, and `stop-to-work` and `stop-to-home` are for just one.

## What's proved and what's tested

These are proved for every map, of the rides that get planned and the list of junctions for each strip:
- Consecutive junctions are joined by a link that's rideable in that direction, and the running distance grows by exactly that link's meters.
- A ride starts and ends where it was asked to, and stops at each of its stops.
- A detour starts on the usual ride before its crossing, and ends on it further along. Neither the detour nor the rest of the ride after it uses that crossing.
- Looking up a junction never picks one of several that fit, and no two junctions have the same number and place name. A junction whose number is shared has its place name in the strip's list.
- Folding keeps every row, in order, and puts no more lines in a panel than it holds.

The rest is only tested:
- That a route or a detour is found whenever there is one, is the shortest, visits stops in order, and turns off at the last useful junction. These are compared with a slow model on generated maps.
- Reading the two files, choosing the stops for each direction, the notes about detours, wrapping, and drawing the text and the page. test/country.py reads back what's printed for 300 riders on a map of 10,000 junctions, and checks it against that map. The page hasn't been tried on a printer.

NOTES.md has the finer rules.
