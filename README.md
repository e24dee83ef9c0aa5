# Handlebar Junction Strips

Dutch cyclists can find their way by following signs from one numbered junction to the next. `strips` is a command that writes those numbers on paper strips that are narrow enough for a handlebar.

You give it two text files: your group's own map, and a list of riders. It makes each rider a strip for the ride to work, another for the ride home, and a detour for every ferry or bridge that might be closed.

## Try it

Run these commands in the project's folder. The first builds the program, and the second shows the strips for one of the riders in example/.

    stet release -o out/strips
    out/strips example/map.txt example/riders.txt --rider Anneke

The second command's output begins with Anneke's ride to work:

    +-------------------+
    |   Anneke work 1/2 |
    | Anneke: ride to   |
    | work, 9235 m      |
    |                   |
    | (71)          0 m |
    | Zaandam           |
    |  :        +1240 m |
    | (68)       1240 m |
    | ! Hempont closed? |
    |   Take detour A   |
    |  :        +2105 m |
    | (12)       3345 m |
    | Hembrug           |
    | ~ ferry Hempont   |
    |  :         +310 m |
    | (15)       3655 m |
    |  :        +3860 m |
    | (9)        7515 m |
    >...... fold .......<
    |   Anneke work 2/2 |
    |  :        +1720 m |
    | (41)       9235 m |
    | Westerpark        |
    | Arrive at work    |
    +-------------------+

Each junction has its number in brackets, the distance from the one before, and the running distance. If the Hempont ferry is closed, Anneke turns off at junction 68 and follows detour A, which is the next strip. Without `--rider`, you get everyone's strips.

To put the strips on paper, save them as a page for A4 or Letter:

    out/strips example/map.txt example/riders.txt --html out/strips.html

Print that page from a browser at 100%, cut along the solid lines and fold along the dashed ones. Strips are 36 mm wide with a fold every 80 mm, which `--width MM` and `--panel-length MM` change.

The program exits with 1 for a mistake in a file or a ride that's impossible with nothing closed. It exits with 2 for a wrong option, an unknown name or an unreadable file, and with 3 if it can't write the strips.

## Writing a map

A map lists the junctions, and the links that join them:

    junction 12 Hembrug
    junction 12 Oostzaan
    junction 15 Westpoort
    junction 68 Zaandam Dam
    link 68 <-> 12 Hembrug: 2105 m
    link 12 Hembrug <-> 15: 310 m, ferry Hempont
    link 15 -> 12 Oostzaan: 7400 m, bridge Coenbrug  # one-way
    link 12 Oostzaan <-> 68: 4100 m
    group Storm: Hempont, Coenbrug

A `junction` line gives a number and a place name. Elsewhere the number is enough, unless several junctions share it.

A `link` line gives a distance in whole meters. It has `<->` if the link can be ridden both ways, and `->` if it's one-way. Add `ferry NAME` or `bridge NAME` to mark an unreliable crossing. Links with the same crossing close together.

A `group` line, anywhere in the map, names crossings that can close together, without `ferry` or `bridge`. Only `--closed` uses it.

In both files, `#` starts a comment.

## Writing a riders file

Each rider has a name, a home, a place of work, and any stops that they want to make:

    rider Anneke
      home 68
      stop-to-home 12 Oostzaan
      stop 12 Hembrug
      work 15

    rider Jan van der Berg
      short Jan
      home 68
      work 15

List the stops in order from home to work, above the `work` line. The ride home takes them in reverse, by its own shortest route. A `stop` is for both rides, and `stop-to-work` and `stop-to-home` are for just one.

A rider may have one `short` line, anywhere among their lines, with the name that they go by. It's used in the caption at the top of each panel, as in `Jan work 1/2`. Titles, warnings and errors keep the full name, and `--rider` takes only that.

## Days when you know what's closed

`--closed NAME` closes a crossing or a whole group, and can be repeated. Case and the amount of space between words don't matter. Every ride and detour is then planned as though the closed links weren't on the map.

    out/strips example/map.txt example/riders.txt --rider Anneke --closed "High water"

This closes both ferries, and its output begins:

    +-------------------+
    |  Anneke work* 1/3 |
    | Anneke: ride to   |
    | work, 22575 m     |
    | ! Closed: High    |
    |   water           |
    |                   |
    | (71)          0 m |
    | Zaandam           |
    | ! Den Uylbrug     |
    |   closed? Take    |
    |   detour A*       |

It also warns that neither ride has a detour for the Schellingwouderbrug, which is now the only way across.

Every strip says what's closed. A ride names the stops that the closures cut off, and ends with how much longer or shorter it is than usual. If there's no way at all, its strip says "no ride to work" or "no ride home", there's a warning, and the exit code is still 0.

## What a strip may not tell you

- A detour allows for one closed crossing, besides those that `--closed` names, and has no detours of its own. So an everyday detour can take another crossing of the same group.
- Two different bridges with one name are one crossing, so a strip may say "No detour" where there is one. Give each its own name.
- A detour starts at the last useful junction before its crossing. It can be far longer than one from an earlier junction.
- A ride can pass a stop that it says it skips. With one-way links, it may go through that junction before the stop's turn, and have no way back to it.

## The finer rules

### Names of crossings
Case and the amount of space between words don't matter in a crossing's name, so `Pont 1` and `PONT   1` are one crossing. Any other two names with the same letters and digits in the same order, such as `Zuid-Pont` and `Zuid Pont` or `Mariënwaard` and `Marienwaard`, are a mistake in the map. Spell them the same, or rename one if they're different crossings. A group's name can't be the same as or too like a crossing's or another group's.

A Latin letter that Unicode names as one of A to Z "with" a stroke, hook, tail or other mark counts as that letter, so `Sala`, `Sała` and `Saɫa` are too alike as well. Other lookalikes, such as a Cyrillic `а` for a Latin `a`, may not be caught. Typing errors aren't caught: `Hempont` and `Hempond` are two crossings, like `Pont 1` and `Pont 2`, so the detour for one can use the other.

A link has at most one crossing, so a crossing's name can't have the lower-case word `ferry` or `bridge` with a letter or a digit anywhere after it, as in `ferry Pont (bridge Brug)`. Any character that's not a letter, a digit or an accent separates words. `Cambridge Road bridge`, `Pont (old ferry)` and `Pont (Bridge Brug)` are accepted, each as a crossing of its own that doesn't close with `Pont`.

### Lines that could be misread
The name of a place, a crossing or a group can't contain `:` or `->`. That catches a `link` or `group` line that has run into the name before it. Other lost line breaks may not be caught, such as one before a `junction` line or after a comment.

After other text, a line's first `#` needs a space or the line's end after it, so `ferry Pont #1` is a mistake. But `ferry Pont # 1` is the ferry "Pont" and a comment.

A `stop-to-home` line below `work` is a mistake if that rider has another `stop-to-home` or `stop` line anywhere, since they may have been written in riding order. Any other order of lines is accepted, and the stops are then taken to be listed from home to work, even `stop` lines below `work`.

### Captions
Each panel has a caption, such as `Anneke work 1/2`, so that the pieces can be sorted and glued. If the rider's whole name doesn't fit in every caption of a strip, they all begin with the rider's position in the riders file, as in `#2 Jan … work 1/2`. With less room the name goes (`#10 work 1/10`), and then the count of panels (`#2000 work 12`).

If a rider's short name is also the name in another rider's captions, theirs begin with their position too, as in `#1 Jan work 1/2`. A short name of their own, such as `Jan B`, avoids that.

So no two panels from one riders file, at one size and with the same closures, have the same caption, unless even the shortest form doesn't fit and its start is cut off. On the narrowest strip, that takes more than eight digits in the rider's and the panel's numbers together, or more than seven with `--closed`.

With `--closed`, captions say `work*` and `home*`, and detours are lettered `A*`, `B*` and so on, so no panel has the caption of an everyday one. Sets that were printed for different closures may share captions, so keep their pieces apart.

## What's proved and what's tested

The program is written in Stet, whose compiler can prove that a rule holds for every input. A test only tries some inputs. `stet prove` checks the proofs, and `stet test --scripts` runs the tests.

### What's proved
The proofs cover what the strips say, for every map, rider and size, within these limits:
- They start once the two files are read, and end before the strips are drawn. A line of the map that's misread can still give a wrong strip.
- They don't cover the captions.
- They're about runs that succeed, so they don't say that a ride is found, or that the program never stops on a bug.
- They allow for one closed crossing at a time, besides those that `--closed` names. Names with different letters or digits count as different crossings.

These rules are proved of every strip:
- Consecutive junctions are joined by a link that's rideable in that direction. The strip gives that link's meters, and the running distance grows by exactly that.
- A ferry or bridge is marked, by its name, on each link that it carries and on no other.
- A junction has its place name if its number is shared, if it's a stop, or if it's at either end.
- The title has the rider's full name, even if they have a short one.
- Wrapping and folding lose nothing, add nothing and keep the order, apart from spaces.

These are proved of rides and detours:
- Each chosen rider gets the ride from their home to their work, the ride back, those rides' detours, and no other strips.
- A ride makes just the rider's stops for that direction, in order, and last first on the way home.
- Each time a ride uses a crossing, there's an alert before it. That's either where the detour starts, with its letter, or at the last junction before the crossing, to say "No detour". No other junction has an alert, so a crossing on a detour has none. No two of a rider's detours have the same letter.
- A detour ends on its ride, beyond the start of its crossing. Neither the detour nor the rest of the ride uses that crossing. Its strip has the right distance at which to rejoin, and the right new total.
- Each stop that's still ahead where a detour turns off is either made in its turn, or named on the detour's strip as skipped.

These are proved of a day with `--closed`:
- No ride or detour uses a crossing that's closed, by its own name or by its group's.
- A ride may leave out stops, but its strip names each of them. Or the strip may say that there's no ride.
- Every strip has the "Closed" line after its title, with each name that was given, as the map spells it, and no other.
- Strips are only written if the chosen riders' rides are all possible with nothing closed.

These are proved of names:
- Looking up a junction never picks one of several that fit, and no two junctions have the same number and place name.
- No two names of crossings or groups have the same letters and digits. Which characters count as the same letter is only tested.
- The program finds just those short names that another rider in the file goes by too. Numbering their captions is only tested.

src/strip_rules.stet and src/layout_rules.stet have the exact wording that's proved. src/harm.stet states the rules about crossings again, from the strips alone.

### What's only tested
- Routes and detours are compared with a slow model on generated maps. That tests that one is found whenever there is one, so that "No detour" and "no ride" are true. It also tests that it's the shortest, that a detour turns off at the last useful junction, and that a stop is only skipped if it's cut off from the last one kept (or the start) or from the end. If the search contradicts itself, a check at run time stops the program.
- Tests check that "more than usual" and "less than usual" compare with the everyday strip, and that the words "ride to work" and "ride home" are the right way round.
- Reading the two files is only tested. That includes where a comment starts, which names and orders of stops are refused, which crossing a link is on and a group's members. test/letters.py tries each marked Latin letter.
- The warnings, the exit codes and choosing riders by `--rider` are only tested. Tests also check that `--closed` accepts every name on the map whatever its case and spacing, and that the "Closed" line has the names in the order given, once each.
- Tests check that captions have the right name and number, and the star with `--closed`. They check that no two match, even if riders share a short name, and that short names change nothing else.
- Tests check where lines break and folds fall, that a line fits the strip's width and a panel's lines fit between its folds, and how strips are arranged on sheets.
- Drawing the text and the page is only tested. src/readback_wording.tests and src/readback_captions.tests read both back at generated sizes, measure each line and compare their captions. test/country.py checks what's printed for 300 riders against a map of 10,000 junctions, with and without closures. The page hasn't been tried in a browser or on a printer.

## Finding your way in the code

src/main.stet is the command, and each file in src/ begins by saying what it's for. A run has four stages:
1. map_file.stet and riders_file.stet read the two files, and day.stet works out what's closed.
2. commute.stet plans each rider's two rides, with ride.stet, route.stet and detour.stet.
3. strip.stet words the strips, and layout.stet fits them to a width and folds them.
4. text_strips.stet or html_strips.stet draws them.

A module's tests are beside it, in a .tests file. src/main.tests and src/end_to_end/ run the whole command, with a file for each subject, and test/expected/ has the strips that they expect. test/readme.py runs the examples on this page.

NOTES.md has the rules that must always hold, and the smaller rules that aren't given here.
