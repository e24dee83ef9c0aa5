+-------------------+
|      Cas work 1/2 |
| Cas: ride to      |
| work, 500 m       |
|                   |
| (1)           0 m |
| Zuid              |
| ! Brug closed?    |
|   Take detour A   |
| ! Veer closed?    |
|   Take detour B   |
| ~ bridge Brug     |
|  :         +200 m |
| (2)         200 m |
| ~ bridge Brug     |
|  :         +200 m |
| (3)         400 m |
>...... fold .......<
|      Cas work 2/2 |
| ~ ferry Veer      |
|  :         +100 m |
| (4)         500 m |
| Noord             |
| Arrive at work    |
+-------------------+

+-------------------+
|         Cas A 1/1 |
| Cas: detour A     |
| On the ride to    |
| work, if bridge   |
| Brug is closed    |
|                   |
| (1)           0 m |
| Zuid              |
|  :        +3000 m |
| (4)        3000 m |
| Noord             |
| Arrive at work    |
| 3000 m in all,    |
| 2500 m more       |
+-------------------+

+-------------------+
|         Cas B 1/1 |
| Cas: detour B     |
| On the ride to    |
| work, if ferry    |
| Veer is closed    |
|                   |
| (1)           0 m |
| Zuid              |
|  :        +3000 m |
| (4)        3000 m |
| Noord             |
| Arrive at work    |
| 3000 m in all,    |
| 2500 m more       |
+-------------------+

+-------------------+
|      Cas home 1/1 |
| Cas: ride home,   |
| 3000 m            |
|                   |
| (4)           0 m |
| Noord             |
|  :        +3000 m |
| (1)        3000 m |
| Zuid              |
| Arrive home       |
+-------------------+
