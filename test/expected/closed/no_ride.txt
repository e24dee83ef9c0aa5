+-------------------+
|     Cas work* 1/1 |
| Cas: no ride to   |
| work              |
| ! Closed: Ice     |
+-------------------+

+-------------------+
|     Cas home* 1/1 |
| Cas: no ride home |
| ! Closed: Ice     |
+-------------------+

+-------------------+
|    Dirk work* 1/1 |
| Dirk: ride to     |
| work, 2500 m      |
| ! Closed: Ice     |
|                   |
| (1)           0 m |
| Aalst             |
|  :        +2500 m |
| (2)        2500 m |
| Beek              |
| Arrive at work    |
| 2200 m more than  |
| usual             |
+-------------------+

+-------------------+
|    Dirk home* 1/1 |
| Dirk: no ride     |
| home              |
| ! Closed: Ice     |
+-------------------+
