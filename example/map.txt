# A made-up corner of the network north of Amsterdam. Don't ride by it.
junction 71 Zaandam
junction 68 Zaandam Dam
junction 64 Achtersluis
junction 12 Hembrug
junction 15 Westpoort
junction 09 Sloterdijk
junction 41 Westerpark
junction 05 Centraal
junction 46 Buiksloterweg
junction 37 Tuindorp
junction 12 Oostzaan
junction 30 Landsmeer
junction 53 Schellingwoude
junction 52 Zeeburg

link 71 <-> 68: 1240 m
link 68 <-> 12 Hembrug: 2105 m
link 12 Hembrug <-> 15: 310 m, ferry Hempont
link 15 <-> 09: 3860 m
link 09 -> 41: 1720 m
link 41 -> 15: 4930 m
link 41 <-> 05: 2250 m
link 68 <-> 64: 2480 m, bridge Den Uylbrug
link 71 <-> 12 Oostzaan: 4310 m
link 64 <-> 12 Oostzaan: 2150 m
link 64 <-> 37: 3075 m
link 12 Oostzaan <-> 30: 3390 m
link 30 <-> 46: 5620 m
link 37 <-> 46: 3540 m
link 46 <-> 05: 330 m, ferry IJveer
link 46 <-> 53: 4480 m
link 53 <-> 52: 1350 m, bridge Schellingwouderbrug
link 52 <-> 05: 4160 m

group High water: Hempont, IJveer
