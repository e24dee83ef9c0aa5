# Notes

## Rules that must always hold
1. I can ride from each junction on my strip to the next: a link joins them, and it's open in my direction.
2. The distances on my strip add up exactly, to the meter.
3. No strip sends me over a crossing that it takes to be closed. A detour never uses the crossing that it avoids, even after it has rejoined my usual ride, and no ride or detour uses one that `--closed` names.
4. Two junctions with the same number are never mixed up, and my strip gives the place name of each.
5. My ride starts and ends where I said and visits my stops in order, and so does my ride home. With `--closed`, each ride makes every stop in its turn or says that it skips it, or else its strip says that there's no ride. A detour makes each stop of its ride or says that it skips it.
6. Every unreliable crossing on my ride has a detour that I'm told of in time, or my strip says that there's none. A letter names just one of my detours.
7. Folding my strip loses nothing, and nothing runs off its edge, not even a caption.
8. Within the limits that README.md gives, a link closes with every crossing that its line names, and with any whose name differs only in case, accents, spaces or punctuation, or else the map is refused.
9. Within the limit that README.md gives, no two panels printed from one riders file at one size have the same caption, unless they were printed for different closures. No panel printed with `--closed` has the caption of an everyday one.
10. My short name changes nothing on my strips but their captions.
11. A `#` with something straight after it never silently cuts a name short.

## Other rules

### Rides and stops
- Of equally short ways, a ride takes the link that comes first in the map file.
- A stop is binding however far around it is. An earlier stop wins over later ones, so with one-way links and a closure, keeping it can cost others that the rider could have reached in its place.
- Passing a stop's junction before its turn doesn't count as stopping. A junction that's listed twice in a row is one stop, and so is one that has only skipped stops in between.

### Detours
- The last useful junction is the last one before the crossing from which the shortest way around doesn't go back through a junction that the rider has passed since their last stop. So a ferry ramp at a dead end isn't useful, but the fork that leads to it is. The strip gives no directions back from the ramp to the fork.
- A detour turns off before a stop only if the closure would strand the rider there.
- A detour may use another unreliable crossing. It may also rejoin the usual ride after the turn-off for a later crossing, so that the rider never passes that alert.
- Consecutive links on one crossing share a detour, unless there's a stop between them. If a ride uses a crossing twice, each trip has its own detour, and the second can't turn off before the first trip.
- A detour's strip ends where the rest of the ride is the same as usual. Its running distance carries on from the turn-off.
- A rider's detours are lettered A, B, C and so on, through both rides.
- A crossing with no detour gets a warning on standard error that names the junction before it. The exit code is still 0.

### Days with closures
- A ride's strip names the stops that it skips in riding order, so a junction that's skipped at two turns is named twice. Its detours don't name those stops again, and don't go back for them.
- "More than usual" and "less than usual" compare a ride with the everyday one, which makes all its stops. No difference is "0 m more than usual". A detour's distances refer to the ride that it's printed with.
- A ride for which the closures leave no way gets a strip with only its title and the "Closed" line, and its warning names the rider and the ride. It has no detours, and uses no letters.
- The "Closed" line lists a crossing even if its group is listed too, or if nobody rides there. A strip gets that line and the star even if its ride is the same as usual.
- Each `--closed` takes one name, and isn't split at commas, since a group's name can have one.

### Layout and captions
- A place name is wrapped, and never shortened. A word that's wider than the strip is split between letters, and a letter only if it's too wide by itself.
- If a junction's number and distances don't fit side by side, they get a line each, and the page draws no ring.
- A fold comes between junctions, unless one junction's lines are longer than a panel. A strip that's longer than a sheet comes in pieces, with tabs to glue.
- A rider's number in a caption counts from 1 through the whole riders file, whichever riders `--rider` chooses. The name after it is shortened to the room in that caption, and left out if that's under two columns. The count of panels is dropped only from the captions that it doesn't fit in, so `#2000 work 9/12` is followed by `#2000 work 10`.
- A short name is fitted to a caption as a full name is, and needn't be shorter. It's printed as written, with one space between words.
- A short name is shared if it's another rider's short name, or the full name of a rider who has none, and only riders with a `short` line are numbered for that. It goes by the whole riders file, whichever riders `--rider` chooses and however many panels their strips have. It also goes by what's printed, so `Jan` and `jan` aren't shared, but it makes no difference whether é was typed as one character or two.

### Names
- Names of places, groups and riders are compared as crossings' are, without regard to case or to the amount of space between words.
- No name, short or full, can contain `#`, or control or invisible characters. A blank Braille character (U+2800) counts as visible.
- In telling whether crossings' or groups' names are too alike, any combining mark counts as an accent, ĳ, æ and ß as ij, ae and ss, and ² and Ⅱ as 2 and II. An apostrophe such as ʼ, an accent that stands by itself such as ´, or a symbol such as ™ isn't a letter, and each of them separates the words of a crossing's name. Any two different names with no letters or digits are too alike.
- Two names that are too alike are a mistake even if one is a ferry and the other a bridge, or if nobody rides there. It's reported at the first line that has the second spelling, and the message gives both.
- A name that's only like a crossing's or a group's, such as `Zuid-Pont` for `Zuid Pont`, is unknown, both as a group's member and after `--closed`.
- A crossing's name can't contain a comma. Nor can it have `ferry` or `bridge` with a space or one of `;/+&` after it, and one of those or nothing before it, even if no letter or digit follows. So `Pont + bridge ?` and `Pont (old ferry )` are mistakes.

### The files
- If a file has a mistake, no strips are written. Of several mistakes, one is reported, and it needn't be the earliest.
- A line of either file, and so a comment, ends at any of Unicode's line breaks, such as a lone CR or U+2028.
- 07 and 7 are the same junction number, which is printed as 7.
- A link joins two different junctions, and is from 1 to 4,294,967,295 whole meters long. Two junctions can have several links between them. The map needs a junction between two crossings, even where there's no sign.
- It's a mistake at a group's line if the group is empty, if a member isn't a crossing on the map, or if its name clashes with any crossing's or an earlier group's. So a group can't be a member, and a spare comma is a mistake. A crossing can be in several groups, or twice in one. Groups are checked after all the junctions and links.
- A riders file with no riders is a mistake. A `short` line with no name, or a rider's second one, is a mistake at that line. If several of a rider's `stop-to-home` lines are wrongly below `work`, the first is reported.
- `--html` replaces its file, but refuses to replace either input.
