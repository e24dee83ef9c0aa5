+-------------------+
|      Bo work* 1/1 |
| Bo: ride to work, |
| 200 m             |
| ! Closed: Pont    |
|                   |
| (1)           0 m |
| Zuid              |
| ! Cambridge Road  |
|   bridge closed?  |
|   Take detour A*  |
| ~ bridge          |
|   Cambridge Road  |
|   bridge          |
|  :         +200 m |
| (2)         200 m |
| Noord             |
| Arrive at work    |
| 100 m more than   |
| usual             |
+-------------------+

+-------------------+
|         Bo A* 1/1 |
| Bo: detour A*     |
| ! Closed: Pont    |
| On the ride to    |
| work, if bridge   |
| Cambridge Road    |
| bridge is closed  |
|                   |
| (1)           0 m |
| Zuid              |
| ~ ferry Pont (old |
|   ferry)          |
|  :         +300 m |
| (2)         300 m |
| Noord             |
| Arrive at work    |
| 300 m in all,     |
| 100 m more        |
+-------------------+

+-------------------+
|      Bo home* 1/1 |
| Bo: ride home,    |
| 200 m             |
| ! Closed: Pont    |
|                   |
| (2)           0 m |
| Noord             |
| ! Cambridge Road  |
|   bridge closed?  |
|   Take detour B*  |
| ~ bridge          |
|   Cambridge Road  |
|   bridge          |
|  :         +200 m |
| (1)         200 m |
| Zuid              |
| Arrive home       |
| 100 m more than   |
| usual             |
+-------------------+

+-------------------+
|         Bo B* 1/1 |
| Bo: detour B*     |
| ! Closed: Pont    |
| On the ride home, |
| if bridge         |
| Cambridge Road    |
| bridge is closed  |
|                   |
| (2)           0 m |
| Noord             |
| ~ ferry Pont (old |
|   ferry)          |
|  :         +300 m |
| (1)         300 m |
| Zuid              |
| Arrive home       |
| 300 m in all,     |
| 100 m more        |
+-------------------+
