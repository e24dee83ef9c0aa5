+-------------------+
| Liesbeth work 1/1 |
| Elisabeth Smit:   |
| ride to work,     |
| 1950 m            |
|                   |
| (3)           0 m |
| Eiland            |
| ! No detour if    |
|   Veer is closed  |
| ~ ferry Veer      |
|  :         +250 m |
| (2)         250 m |
|  :        +1700 m |
| (4)        1950 m |
| Polder            |
| Arrive at work    |
+-------------------+

+-------------------+
| Liesbeth home 1/1 |
| Elisabeth Smit:   |
| ride home, 1950 m |
|                   |
| (4)           0 m |
| Polder            |
|  :        +1700 m |
| (2)        1700 m |
| ! No detour if    |
|   Veer is closed  |
| ~ ferry Veer      |
|  :         +250 m |
| (3)        1950 m |
| Eiland            |
| Arrive home       |
+-------------------+
