+-------------------+
|      Bo work* 1/2 |
| Bo: ride to work, |
| 3800 m            |
| ! Closed: Pont    |
| ! Skips the stop  |
|   at 3 Eiland     |
|                   |
| (1)           0 m |
| Aalst             |
|  :        +1000 m |
| (2)        1000 m |
| ! Klapbrug        |
|   closed? Take    |
|   detour A*       |
>...... fold .......<
|      Bo work* 2/2 |
| ~ bridge Klapbrug |
|  :         +400 m |
| (4)        1400 m |
| Polder            |
| * Stop here       |
| ! No detour if    |
|   Klapbrug is     |
|   closed          |
| ~ bridge Klapbrug |
|  :         +400 m |
| (2)        1800 m |
|  :        +2000 m |
| (5)        3800 m |
| Cuijk             |
| Arrive at work    |
| 300 m less than   |
| usual             |
+-------------------+

+-------------------+
|         Bo A* 1/1 |
| Bo: detour A*     |
| ! Closed: Pont    |
| On the ride to    |
| work, if bridge   |
| Klapbrug is       |
| closed            |
| ! Skips the stop  |
|   at 4 Polder     |
|                   |
| (2)        1000 m |
| Beek              |
| Rejoin the ride   |
| to work at 1800 m |
| 3000 m in all,    |
| 800 m less        |
+-------------------+

+-------------------+
|      Bo home* 1/1 |
| Bo: ride home,    |
| 3000 m            |
| ! Closed: Pont    |
| ! Skips the stop  |
|   at 3 Eiland     |
|                   |
| (5)           0 m |
| Cuijk             |
|  :        +2000 m |
| (2)        2000 m |
|  :        +1000 m |
| (1)        3000 m |
| Aalst             |
| Arrive home       |
| 300 m less than   |
| usual             |
+-------------------+
