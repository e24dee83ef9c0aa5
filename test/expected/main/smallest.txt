+-----------------+
|   Dirk work 1/2 |
| Dirk: ride to   |
| work,           |
| 4294967296 m    |
|                 |
| (1)         0 m |
| Gasselternijvee |
| nschemond       |
>..... fold ......<
|   Dirk work 2/2 |
| +4294967295 m   |
| (345)           |
| 4294967295 m    |
| +1 m            |
| (2)             |
| 4294967296 m    |
| Thuis           |
| Arrive at work  |
+-----------------+

+-----------------+
|   Dirk home 1/2 |
| Dirk: ride      |
| home,           |
| 4294967296 m    |
|                 |
| (2)         0 m |
| Thuis           |
|  :         +1 m |
| (345)       1 m |
>..... fold ......<
|   Dirk home 2/2 |
| +4294967295 m   |
| (1)             |
| 4294967296 m    |
| Gasselternijvee |
| nschemond       |
| Arrive home     |
+-----------------+
