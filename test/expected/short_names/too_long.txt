+-------------------+
| #1 Boud… work 1/1 |
| Bo: ride to work, |
| 400 m             |
|                   |
| (1)           0 m |
| Aalst             |
| ! Pont closed?    |
|   Take detour A   |
| ~ ferry Pont      |
|  :         +400 m |
| (2)         400 m |
| Beek              |
| Arrive at work    |
+-------------------+

+-------------------+
|   Boudewijn A 1/1 |
| Bo: detour A      |
| On the ride to    |
| work, if ferry    |
| Pont is closed    |
|                   |
| (1)           0 m |
| Aalst             |
|  :        +1500 m |
| (4)        1500 m |
|  :        +1700 m |
| (2)        3200 m |
| Beek              |
| Arrive at work    |
| 3200 m in all,    |
| 2800 m more       |
+-------------------+

+-------------------+
| #1 Boud… home 1/1 |
| Bo: ride home,    |
| 400 m             |
|                   |
| (2)           0 m |
| Beek              |
| ! Pont closed?    |
|   Take detour B   |
| ~ ferry Pont      |
|  :         +400 m |
| (1)         400 m |
| Aalst             |
| Arrive home       |
+-------------------+

+-------------------+
|   Boudewijn B 1/1 |
| Bo: detour B      |
| On the ride home, |
| if ferry Pont is  |
| closed            |
|                   |
| (2)           0 m |
| Beek              |
|  :        +1700 m |
| (4)        1700 m |
|  :        +1500 m |
| (1)        3200 m |
| Aalst             |
| Arrive home       |
| 3200 m in all,    |
| 2800 m more       |
+-------------------+
