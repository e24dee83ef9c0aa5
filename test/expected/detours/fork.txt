+-------------------+
|      Ann work 1/2 |
| Ann: ride to      |
| work, 2550 m      |
|                   |
| (7)           0 m |
| Dorp              |
|  :         +800 m |
| (20)        800 m |
| Viersprong        |
| ! Pont closed?    |
|   Take detour A   |
|  :         +300 m |
| (21)       1100 m |
| ~ ferry Pont      |
|  :         +150 m |
| (22)       1250 m |
|  :         +400 m |
| (20)       1650 m |
| Molen             |
>...... fold .......<
|      Ann work 2/2 |
|  :         +900 m |
| (40)       2550 m |
| Stad              |
| Arrive at work    |
+-------------------+

+-------------------+
|         Ann A 1/1 |
| Ann: detour A     |
| On the ride to    |
| work, if ferry    |
| Pont is closed    |
|                   |
| (20)        800 m |
| Viersprong        |
|  :        +1200 m |
| (32)       2000 m |
|  :        +1300 m |
| (20)       3300 m |
| Molen             |
| Rejoin the ride   |
| to work at 1650 m |
| 4200 m in all,    |
| 1650 m more       |
+-------------------+

+-------------------+
|      Ann home 1/2 |
| Ann: ride home,   |
| 2550 m            |
|                   |
| (40)          0 m |
| Stad              |
|  :         +900 m |
| (20)        900 m |
| Molen             |
| ! Pont closed?    |
|   Take detour B   |
|  :         +400 m |
| (22)       1300 m |
| ~ ferry Pont      |
|  :         +150 m |
| (21)       1450 m |
|  :         +300 m |
| (20)       1750 m |
| Viersprong        |
>...... fold .......<
|      Ann home 2/2 |
|  :         +800 m |
| (7)        2550 m |
| Dorp              |
| Arrive home       |
+-------------------+

+-------------------+
|         Ann B 1/1 |
| Ann: detour B     |
| On the ride home, |
| if ferry Pont is  |
| closed            |
|                   |
| (20)        900 m |
| Molen             |
|  :        +1500 m |
| (31)       2400 m |
|  :        +1000 m |
| (20)       3400 m |
| Viersprong        |
| Rejoin the ride   |
| home at 1750 m    |
| 4200 m in all,    |
| 1650 m more       |
+-------------------+
