* A portal frame, with four slips in it
JOINT    1       0.0       0.0
JOINT    2       0.0       3.5
JOINT	3	6.0	3.5
JOINT    4       6.0       0.0
PIN      1
PIN      4
BEAM     1    1    2    0.0054     2.1E8
BEAM     2    2    3    0.0073     2.1E8                      &
&            1.63E-4   1.04E-5
BEAM     3    3    4    0.0054     2.1E8
LOAD    2150.0
LOAD     3       -250.0
