+-------------------+
| #2 Lie… work* 1/1 |
| Liesbeth: ride to |
| work, 200 m       |
| ! Closed:         |
|   Rijnbrug, Storm |
|                   |
| (10)          0 m |
| Driel             |
| ! Drielse Veer    |
|   closed? Take    |
|   detour A*       |
| ~ ferry Drielse   |
|   Veer            |
|  :         +200 m |
| (20)        200 m |
| Oosterbeek        |
| Arrive at work    |
| 0 m more than     |
| usual             |
+-------------------+

+-------------------+
|   Liesbeth A* 1/2 |
| Liesbeth: detour  |
| A*                |
| ! Closed:         |
|   Rijnbrug, Storm |
| On the ride to    |
| work, if ferry    |
| Drielse Veer is   |
| closed            |
|                   |
| (10)          0 m |
| Driel             |
|  :        +4000 m |
| (12)       4000 m |
|  :        +3000 m |
| (13)       7000 m |
>...... fold .......<
|   Liesbeth A* 2/2 |
| ~ bridge          |
|   Spoorbrug       |
|  :         +900 m |
| (22)       7900 m |
|  :        +4300 m |
| (20)      12200 m |
| Oosterbeek        |
| Arrive at work    |
| 12200 m in all,   |
| 12000 m more      |
+-------------------+

+-------------------+
| #2 Lie… home* 1/1 |
| Liesbeth: ride    |
| home, 200 m       |
| ! Closed:         |
|   Rijnbrug, Storm |
|                   |
| (20)          0 m |
| Oosterbeek        |
| ! Drielse Veer    |
|   closed? Take    |
|   detour B*       |
| ~ ferry Drielse   |
|   Veer            |
|  :         +200 m |
| (10)        200 m |
| Driel             |
| Arrive home       |
| 0 m more than     |
| usual             |
+-------------------+

+-------------------+
|   Liesbeth B* 1/2 |
| Liesbeth: detour  |
| B*                |
| ! Closed:         |
|   Rijnbrug, Storm |
| On the ride home, |
| if ferry Drielse  |
| Veer is closed    |
|                   |
| (20)          0 m |
| Oosterbeek        |
|  :        +4300 m |
| (22)       4300 m |
| ~ bridge          |
|   Spoorbrug       |
|  :         +900 m |
| (13)       5200 m |
|  :        +3000 m |
| (12)       8200 m |
>...... fold .......<
|   Liesbeth B* 2/2 |
|  :        +4000 m |
| (10)      12200 m |
| Driel             |
| Arrive home       |
| 12200 m in all,   |
| 12000 m more      |
+-------------------+
