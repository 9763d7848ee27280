
1418066731 10009 23 2 4175
