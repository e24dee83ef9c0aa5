+-------------------+
|   Mieke work* 1/1 |
| Annemarie de Wit: |
| ride to work,     |
| 1500 m            |
| ! Closed: Veer    |
|                   |
| (1)           0 m |
| Aalst             |
|  :        +1500 m |
| (4)        1500 m |
| Polder            |
| Arrive at work    |
| 0 m more than     |
| usual             |
+-------------------+

+-------------------+
|   Mieke home* 1/1 |
| Annemarie de Wit: |
| ride home, 1500 m |
| ! Closed: Veer    |
|                   |
| (4)           0 m |
| Polder            |
|  :        +1500 m |
| (1)        1500 m |
| Aalst             |
| Arrive home       |
| 0 m more than     |
| usual             |
+-------------------+

+-------------------+
| #2 Lie… work* 1/1 |
| Elisabeth Smit:   |
| no ride to work   |
| ! Closed: Veer    |
+-------------------+

+-------------------+
| #2 Lie… home* 1/1 |
| Elisabeth Smit:   |
| no ride home      |
| ! Closed: Veer    |
+-------------------+
