+-------------------+
|       Bo work 1/2 |
| Bo: ride to work, |
| 3300 m            |
|                   |
| (1)           0 m |
| Aalst             |
|  :        +1000 m |
| (2)        1000 m |
| ! Pont closed?    |
|   Take detour A   |
| ~ ferry Pont      |
|  :         +150 m |
| (3)        1150 m |
| Eiland            |
| * Stop here       |
| ! No detour if    |
|   Pont is closed  |
>...... fold .......<
|       Bo work 2/2 |
| ~ ferry Pont      |
|  :         +150 m |
| (2)        1300 m |
|  :        +2000 m |
| (4)        3300 m |
| Polder            |
| Arrive at work    |
+-------------------+

+-------------------+
|          Bo A 1/1 |
| Bo: detour A      |
| On the ride to    |
| work, if ferry    |
| Pont is closed    |
| ! Skips the stop  |
|   at 3 Eiland     |
|                   |
| (2)        1000 m |
| Beek              |
| Rejoin the ride   |
| to work at 1300 m |
| 3000 m in all,    |
| 300 m less        |
+-------------------+

+-------------------+
|       Bo home 1/1 |
| Bo: ride home,    |
| 3000 m            |
|                   |
| (4)           0 m |
| Polder            |
|  :        +2000 m |
| (2)        2000 m |
|  :        +1000 m |
| (1)        3000 m |
| Aalst             |
| Arrive home       |
+-------------------+
