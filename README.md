# Handlebar Junction Strips

`strips` turns commutes into narrow strips of cycle junction numbers. From a group's own map, it makes each rider a strip for the ride to work, another for the ride home, and a detour for every ferry or bridge that might be closed.

    stet release -o out/strips
    out/strips example/map.txt example/riders.txt --rider Anneke
    out/strips example/map.txt example/riders.txt --html tmp/strips.html
    out/strips example/map.txt example/riders.txt --closed "High water"

Without `--html`, it shows the strips as text. Each junction has the distance from the one before, and the running distance:

    |  :        +1240 m |
    | (68)       1240 m |
    | ! Hempont closed? |
    |   Take detour A   |
    |  :        +2105 m |
    | (12)       3345 m |
    | Hembrug           |
    | ~ ferry Hempont   |
    |  :         +310 m |
    | (15)       3655 m |

With `--html FILE`, it saves a page for A4 or Letter paper. Print that from a browser at 100%, cut along the solid lines and fold along the dashed ones. Strips are 36 mm wide with a fold every 80 mm, which `--width MM` and `--panel-length MM` change.

Each panel has a caption, such as `Anneke work 1/2`, so that the pieces can be sorted and glued. If the rider's whole name doesn't fit in every caption of a strip, they all begin with the rider's position in the riders file, as in `#2 Jan … work 1/2`. With less room the name goes (`#10 work 1/10`), and then the count of panels (`#2000 work 12`). So no two panels from one riders file, at one size and with the same closures, have the same caption, unless even that doesn't fit and its start is cut off. On the narrowest strip, that takes more than eight digits in the rider's and the panel's numbers together, or more than seven with `--closed`.

It exits with 1 for a mistake in a file or a ride that's impossible with nothing closed, with 2 for a wrong option, an unknown name or an unreadable file, and with 3 if it can't write the strips.

## The map

    junction 12 Hembrug
    junction 12 Oostzaan
    junction 15 Westpoort
    junction 68 Zaandam Dam
    link 68 <-> 12 Hembrug: 2105 m
    link 12 Hembrug <-> 15: 310 m, ferry Hempont
    link 15 -> 12 Oostzaan: 7400 m, bridge Coenbrug  # one-way
    link 12 Oostzaan <-> 68: 4100 m
    group Storm: Hempont, Coenbrug

Every junction has a number and a place name. Elsewhere the number is enough, unless several junctions share it. `ferry NAME` or `bridge NAME` marks an unreliable crossing, and links with the same crossing close together. `#` starts a comment.

Case and the amount of space between words don't matter in a crossing's name, so `Pont 1` and `PONT   1` are one crossing. Any other two names with the same letters and digits in the same order, such as `Zuid-Pont` and `Zuid Pont` or `Mariënwaard` and `Marienwaard`, are a mistake in the map. Spell them the same, or rename one if they're different crossings. Typing errors aren't caught: `Hempont` and `Hempond` are two crossings, like `Pont 1` and `Pont 2`, so the detour for one can use the other.

A `group` line, anywhere in the map, names crossings that can close together, without `ferry` or `bridge`. Its name can't be the same as or too like a crossing's or another group's. It's only used by `--closed`, so an everyday detour can still take another crossing of the same group.

## The riders

    rider Anneke
      home 68
      stop-to-home 12 Oostzaan
      stop 12 Hembrug
      work 15

List the stops in order from home to work. The ride home takes them in reverse, by its own shortest route. A `stop` is for both rides, and `stop-to-work` and `stop-to-home` are for just one.

A rider may have one `short` line, anywhere among their lines, with the name that they go by:

    rider Jan van der Berg
      short Jan
      home 68
      work 15

His captions then read `Jan work 1/2`, `Jan A 1/1` and so on. Titles, warnings and errors keep the full name, and `--rider` takes only that. If his short name is also the name in another rider's captions, his begin with his position in the file, as in `#1 Jan work 1/2`, so that their pieces can't be mixed up. A short name of his own, such as `Jan B`, avoids that.

## Days when you know what's closed

`--closed NAME` closes a crossing or a whole group, and can be repeated. Case and the amount of space between words don't matter. Every ride and detour is then planned as though the closed links weren't on the map:

    |      Bo work* 1/2 |
    | Bo: ride to work, |
    | 3800 m            |
    | ! Closed: Pont    |
    | ! Skips the stop  |
    |   at 3 Eiland     |

Every strip says what's closed. A ride names the stops that the closures cut off, and ends with how much longer or shorter it is than usual. If there's no way at all, its strip says "no ride to work" or "no ride home", there's a warning, and the exit code is still 0.

Captions say `work*` and `home*`, and detours are lettered `A*`, `B*` and so on, so no panel has the caption of an everyday one. Sets that were printed for different closures may share captions, so keep their pieces apart.

## What's proved and what's tested

The proofs start from the map and the riders as they were read, and end at the rows of each strip's panels. They're about runs that succeed, so they don't say that a ride is found, or that the program never stops on a bug. They allow for one closed crossing at a time, besides those that `--closed` names, and take names with different letters or digits for different crossings.

These are proved for every map, rider and size:
- The strips that are handed on to be drawn are, for each chosen rider, the ride from their home to their work, the ride back, and those rides' detours. With `--closed`, a ride's strip may instead say that there's no ride. Each has its rider's full name in its title. For its captions, it's handed on with their short name, or else their full one, and their position among the riders that were read.
- A rider's strips are marked to be numbered, even where the name fits, just if they have a short name that another rider in the file goes by too. Of any two riders who go by exactly the same name, at least one is marked. Making the captions from that is only tested.
- A ride makes just the rider's stops for that direction, in order, and last first on the way home. With `--closed`, it makes each of them in its turn or names it as skipped.
- With `--closed`, no ride or detour uses a link of a crossing that's named, by itself or in a group, and no strip has such a crossing's mark. Strips are only written if every ride is possible with nothing closed.
- With `--closed`, every strip has the star, and the "Closed" line after its title. That line has each name that was given, as the map spells it, and no other.
- Consecutive junctions on a strip are joined by a link that's rideable in that direction. The strip gives that link's meters, and the running distance grows by exactly that.
- A ferry or bridge is marked, by its name, on each link that it carries and on no other.
- Every trip over a crossing on a ride to work or home has an alert before it. That's either at the junction where its detour starts, with that detour's letter, or at the last junction before the crossing, to say that there's none. There are no other alerts, and no two of a rider's strips have the same letter.
- A detour ends on the ride that it's printed with, beyond the start of its crossing. Neither the detour nor the rest of the ride after it uses that crossing. Its strip has the right distance at which to rejoin, and the right new total.
- Each stop that's still ahead where a detour turns off is either made in its turn, or named on the detour's strip as skipped.
- Looking up a junction never picks one of several that fit. No two junctions have the same number and place name, and no two names of crossings or groups have the same letters and digits. A junction has its place name on a strip if its number is shared, if it's a stop, or if it's at either end.
- Apart from spaces, the rows of a strip's panels say all that the strip does and nothing else, in order: each number, distance, whole place name, mark and alert. No panel gets more lines than the layout allows it.

src/strip_rules.stet and src/layout_rules.stet have the exact wording that's proved. src/harm.stet states the rules about crossings again, from the strips alone.

The rest is only tested:
- That a route or a detour is found whenever there is one and is the shortest, that a detour turns off at the last useful junction, and that a detour or a ride with `--closed` only skips a stop that's cut off from the one before or from the end. So it isn't proved that "No detour" or "no ride" is true. These are compared with a slow model on generated maps. If the search contradicts itself, a check at run time stops the program.
- That "more than usual" and "less than usual" compare with the everyday strip. It's only proved that they give the exact difference from some ride that makes all the stops with nothing closed.
- Reading the two files, including a group's members, and picking out the letters and digits of a name. Choosing riders by `--rider`, that `--closed` accepts every name on the map whatever its case and spacing, and that the "Closed" line has them in order and once each. The warnings and the exit codes.
- Where lines break and folds fall, that a line fits the width and a panel's lines fit its length, the captions, and arranging strips on sheets.
- Drawing the text and the page. src/readback.tests reads both back and measures each line, at generated sizes, with long names and with numbers that are shared and that aren't. It also checks that both have the same captions, and that no two match, within or between the everyday strips and a set for a closure, even if riders share a short name. It checks that short names change nothing but the captions. test/country.py reads back what's printed for 300 riders on a map of 10,000 junctions, with and without closures, and checks it against that map. The page hasn't been tried on a printer.

NOTES.md has the finer rules.
