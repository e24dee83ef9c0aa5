+-------------------+
|   #2 Jan work 1/1 |
| Jan Smit: ride to |
| work, 500 m       |
|                   |
| (2)           0 m |
| Beek              |
|  :         +500 m |
| (1)         500 m |
| Aalst             |
| Arrive at work    |
+-------------------+

+-------------------+
|   #2 Jan home 1/1 |
| Jan Smit: ride    |
| home, 500 m       |
|                   |
| (1)           0 m |
| Aalst             |
|  :         +500 m |
| (2)         500 m |
| Beek              |
| Arrive home       |
+-------------------+

+-------------------+
|      Jan work 1/1 |
| Jan: ride to      |
| work, 500 m       |
|                   |
| (1)           0 m |
| Aalst             |
|  :         +500 m |
| (2)         500 m |
| Beek              |
| Arrive at work    |
+-------------------+

+-------------------+
|      Jan home 1/1 |
| Jan: ride home,   |
| 500 m             |
|                   |
| (2)           0 m |
| Beek              |
|  :         +500 m |
| (1)         500 m |
| Aalst             |
| Arrive home       |
+-------------------+
