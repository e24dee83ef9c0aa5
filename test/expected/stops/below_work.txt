+-------------------+
|      Ann work 1/1 |
| Ann: ride to      |
| work, 300 m       |
|                   |
| (1)           0 m |
| Zuid              |
|  :         +100 m |
| (2)         100 m |
|  :         +100 m |
| (3)         200 m |
|  :         +100 m |
| (4)         300 m |
| Polder            |
| Arrive at work    |
+-------------------+

+-------------------+
|      Ann home 1/1 |
| Ann: ride home,   |
| 300 m             |
|                   |
| (4)           0 m |
| Polder            |
|  :         +100 m |
| (3)         100 m |
| Eiland            |
| * Stop here       |
|  :         +100 m |
| (2)         200 m |
| Noord             |
| * Stop here       |
|  :         +100 m |
| (1)         300 m |
| Zuid              |
| Arrive home       |
+-------------------+

+-------------------+
|       Bo work 1/1 |
| Bo: ride to work, |
| 300 m             |
|                   |
| (1)           0 m |
| Zuid              |
|  :         +100 m |
| (2)         100 m |
| Noord             |
| * Stop here       |
|  :         +100 m |
| (3)         200 m |
|  :         +100 m |
| (4)         300 m |
| Polder            |
| Arrive at work    |
+-------------------+

+-------------------+
|       Bo home 1/1 |
| Bo: ride home,    |
| 300 m             |
|                   |
| (4)           0 m |
| Polder            |
|  :         +100 m |
| (3)         100 m |
| Eiland            |
| * Stop here       |
|  :         +100 m |
| (2)         200 m |
|  :         +100 m |
| (1)         300 m |
| Zuid              |
| Arrive home       |
+-------------------+

+-------------------+
|      Cas work 1/1 |
| Cas: ride to      |
| work, 300 m       |
|                   |
| (1)           0 m |
| Zuid              |
|  :         +100 m |
| (2)         100 m |
| Noord             |
| * Stop here       |
|  :         +100 m |
| (3)         200 m |
| Eiland            |
| * Stop here       |
|  :         +100 m |
| (4)         300 m |
| Polder            |
| Arrive at work    |
+-------------------+

+-------------------+
|      Cas home 1/1 |
| Cas: ride home,   |
| 300 m             |
|                   |
| (4)           0 m |
| Polder            |
|  :         +100 m |
| (3)         100 m |
| Eiland            |
| * Stop here       |
|  :         +100 m |
| (2)         200 m |
| Noord             |
| * Stop here       |
|  :         +100 m |
| (1)         300 m |
| Zuid              |
| Arrive home       |
+-------------------+
