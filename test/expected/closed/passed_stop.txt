+-------------------+
|     Eva work* 1/2 |
| Eva: ride to      |
| work, 1200 m      |
| ! Closed: Pont    |
| ! Skips the stop  |
|   at 3 Cuijk      |
|                   |
| (1)           0 m |
| Aalst             |
|  :         +400 m |
| (3)         400 m |
|  :         +300 m |
| (2)         700 m |
| Beek              |
| * Stop here       |
>...... fold .......<
|     Eva work* 2/2 |
|  :         +500 m |
| (4)        1200 m |
| Driel             |
| Arrive at work    |
| 400 m less than   |
| usual             |
+-------------------+

+-------------------+
|     Eva home* 1/1 |
| Eva: no ride home |
| ! Closed: Pont    |
+-------------------+
