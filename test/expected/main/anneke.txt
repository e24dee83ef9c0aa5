+-------------------+
|   Anneke work 1/2 |
| Anneke: ride to   |
| work, 9235 m      |
|                   |
| (71)          0 m |
| Zaandam           |
|  :        +1240 m |
| (68)       1240 m |
| ! Hempont closed? |
|   Take detour A   |
|  :        +2105 m |
| (12)       3345 m |
| Hembrug           |
| ~ ferry Hempont   |
|  :         +310 m |
| (15)       3655 m |
|  :        +3860 m |
| (9)        7515 m |
>...... fold .......<
|   Anneke work 2/2 |
|  :        +1720 m |
| (41)       9235 m |
| Westerpark        |
| Arrive at work    |
+-------------------+

+-------------------+
|      Anneke A 1/2 |
| Anneke: detour A  |
| On the ride to    |
| work, if ferry    |
| Hempont is closed |
|                   |
| (68)       1240 m |
| Zaandam Dam       |
| ~ bridge Den      |
|   Uylbrug         |
|  :        +2480 m |
| (64)       3720 m |
|  :        +3075 m |
| (37)       6795 m |
|  :        +3540 m |
| (46)      10335 m |
| ~ ferry IJveer    |
|  :         +330 m |
| (5)       10665 m |
>...... fold .......<
|      Anneke A 2/2 |
|  :        +2250 m |
| (41)      12915 m |
| Westerpark        |
| Arrive at work    |
| 12915 m in all,   |
| 3680 m more       |
+-------------------+

+-------------------+
|   Anneke home 1/2 |
| Anneke: ride      |
| home, 8585 m      |
|                   |
| (41)          0 m |
| Westerpark        |
| ! Hempont closed? |
|   Take detour B   |
|  :        +4930 m |
| (15)       4930 m |
| ~ ferry Hempont   |
|  :         +310 m |
| (12)       5240 m |
| Hembrug           |
|  :        +2105 m |
| (68)       7345 m |
>...... fold .......<
|   Anneke home 2/2 |
|  :        +1240 m |
| (71)       8585 m |
| Zaandam           |
| Arrive home       |
+-------------------+

+-------------------+
|      Anneke B 1/2 |
| Anneke: detour B  |
| On the ride home, |
| if ferry Hempont  |
| is closed         |
|                   |
| (41)          0 m |
| Westerpark        |
|  :        +2250 m |
| (5)        2250 m |
| ~ ferry IJveer    |
|  :         +330 m |
| (46)       2580 m |
|  :        +3540 m |
| (37)       6120 m |
|  :        +3075 m |
| (64)       9195 m |
>...... fold .......<
|      Anneke B 2/2 |
| ~ bridge Den      |
|   Uylbrug         |
|  :        +2480 m |
| (68)      11675 m |
| Zaandam Dam       |
| Rejoin the ride   |
| home at 7345 m    |
| 12915 m in all,   |
| 4330 m more       |
+-------------------+
