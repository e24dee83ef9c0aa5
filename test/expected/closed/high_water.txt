+-------------------+
|     Ann work* 1/2 |
| Ann: ride to      |
| work, 8900 m      |
| ! Closed: High    |
|   water           |
|                   |
| (10)          0 m |
| Driel             |
|  :        +4000 m |
| (12)       4000 m |
| ! Rijnbrug        |
|   closed? Take    |
|   detour A*       |
| ~ bridge Rijnbrug |
|  :         +600 m |
| (22)       4600 m |
>...... fold .......<
|     Ann work* 2/2 |
|  :        +4300 m |
| (20)       8900 m |
| Oosterbeek        |
| Arrive at work    |
| 8700 m more than  |
| usual             |
+-------------------+

+-------------------+
|        Ann A* 1/2 |
| Ann: detour A*    |
| ! Closed: High    |
|   water           |
| On the ride to    |
| work, if bridge   |
| Rijnbrug is       |
| closed            |
|                   |
| (12)       4000 m |
| Elden             |
|  :        +3000 m |
| (13)       7000 m |
>...... fold .......<
|        Ann A* 2/2 |
| ~ bridge          |
|   Spoorbrug       |
|  :         +900 m |
| (22)       7900 m |
| Arnhem            |
| Rejoin the ride   |
| to work at 4600 m |
| 12200 m in all,   |
| 3300 m more       |
+-------------------+

+-------------------+
|     Ann home* 1/2 |
| Ann: ride home,   |
| 8900 m            |
| ! Closed: High    |
|   water           |
|                   |
| (20)          0 m |
| Oosterbeek        |
|  :        +4300 m |
| (22)       4300 m |
| ! Rijnbrug        |
|   closed? Take    |
|   detour B*       |
| ~ bridge Rijnbrug |
|  :         +600 m |
| (12)       4900 m |
>...... fold .......<
|     Ann home* 2/2 |
|  :        +4000 m |
| (10)       8900 m |
| Driel             |
| Arrive home       |
| 8700 m more than  |
| usual             |
+-------------------+

+-------------------+
|        Ann B* 1/2 |
| Ann: detour B*    |
| ! Closed: High    |
|   water           |
| On the ride home, |
| if bridge         |
| Rijnbrug is       |
| closed            |
|                   |
| (22)       4300 m |
| Arnhem            |
| ~ bridge          |
|   Spoorbrug       |
|  :         +900 m |
| (13)       5200 m |
>...... fold .......<
|        Ann B* 2/2 |
|  :        +3000 m |
| (12)       8200 m |
| Elden             |
| Rejoin the ride   |
| home at 4900 m    |
| 12200 m in all,   |
| 3300 m more       |
+-------------------+
