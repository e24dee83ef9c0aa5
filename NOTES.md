# Notes

## Open questions about the spec
- **Which junction is the "last useful" one?** Taken to be the last one before the crossing from which the shortest way around doesn't go back through a junction that the rider has passed since their last stop. So a ferry ramp at a dead end isn't useful, but the fork that leads to it is. The strip gives no directions back from the ramp to the fork.
- **How binding is a "preferred" stop?** The usual ride visits every stop, in the order given, and a stop that can't be reached is reported as a mistake. A detour keeps each stop however far around that is, and only skips one that the closure cuts off.
- **Can two crossings be closed at once?** Taken to be no. A detour may use another unreliable crossing, which is marked but has no detour of its own.

## Rules that must always hold
1. I can ride from each junction on my strip to the next: a link joins them, and it's open in my direction.
2. The distances on my strip add up exactly, to the meter.
3. A detour never sends me over the crossing that it avoids, even after it has rejoined my usual ride.
4. Two junctions with the same number are never mixed up, and my strip gives the place name of each.
5. My ride starts and ends where I said and visits my stops, and so does my ride home.
6. Every unreliable crossing on my ride has a detour that I'm told of in time, or my strip says that there's none.
7. Folding my strip loses nothing, and nothing runs off its edge.
