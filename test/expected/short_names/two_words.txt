+-------------------+
| #1 Anne… work 1/1 |
| Annemarie de Wit: |
| ride to work,     |
| 1500 m            |
|                   |
| (1)           0 m |
| Aalst             |
|  :        +1500 m |
| (4)        1500 m |
| Polder            |
| Arrive at work    |
+-------------------+

+-------------------+
| #1 Anne… home 1/1 |
| Annemarie de Wit: |
| ride home, 1500 m |
|                   |
| (4)           0 m |
| Polder            |
|  :        +1500 m |
| (1)        1500 m |
| Aalst             |
| Arrive home       |
+-------------------+

+-------------------+
|   piet B work 1/1 |
| Pieter Jan        |
| Bakker: ride to   |
| work, 1700 m      |
|                   |
| (4)           0 m |
| Polder            |
|  :        +1700 m |
| (2)        1700 m |
| Beek              |
| Arrive at work    |
+-------------------+

+-------------------+
|   piet B home 1/1 |
| Pieter Jan        |
| Bakker: ride      |
| home, 1700 m      |
|                   |
| (2)           0 m |
| Beek              |
|  :        +1700 m |
| (4)        1700 m |
| Polder            |
| Arrive home       |
+-------------------+
