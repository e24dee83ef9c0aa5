+-------------------+
|      Ann work 1/1 |
| Ann: ride to      |
| work, 200 m       |
|                   |
| (10)          0 m |
| Driel             |
| ! Drielse Veer    |
|   closed? Take    |
|   detour A        |
| ~ ferry Drielse   |
|   Veer            |
|  :         +200 m |
| (20)        200 m |
| Oosterbeek        |
| Arrive at work    |
+-------------------+

+-------------------+
|         Ann A 1/2 |
| Ann: detour A     |
| On the ride to    |
| work, if ferry    |
| Drielse Veer is   |
| closed            |
|                   |
| (10)          0 m |
| Driel             |
|  :        +2000 m |
| (11)       2000 m |
| Heteren           |
| ~ ferry Veerpont  |
|  :         +250 m |
| (11)       2250 m |
| Renkum            |
>...... fold .......<
|         Ann A 2/2 |
|  :        +2100 m |
| (20)       4350 m |
| Oosterbeek        |
| Arrive at work    |
| 4350 m in all,    |
| 4150 m more       |
+-------------------+

+-------------------+
|      Ann home 1/1 |
| Ann: ride home,   |
| 200 m             |
|                   |
| (20)          0 m |
| Oosterbeek        |
| ! Drielse Veer    |
|   closed? Take    |
|   detour B        |
| ~ ferry Drielse   |
|   Veer            |
|  :         +200 m |
| (10)        200 m |
| Driel             |
| Arrive home       |
+-------------------+

+-------------------+
|         Ann B 1/2 |
| Ann: detour B     |
| On the ride home, |
| if ferry Drielse  |
| Veer is closed    |
|                   |
| (20)          0 m |
| Oosterbeek        |
|  :        +2100 m |
| (11)       2100 m |
| Renkum            |
| ~ ferry Veerpont  |
|  :         +250 m |
| (11)       2350 m |
| Heteren           |
>...... fold .......<
|         Ann B 2/2 |
|  :        +2000 m |
| (10)       4350 m |
| Driel             |
| Arrive home       |
| 4350 m in all,    |
| 4150 m more       |
+-------------------+
