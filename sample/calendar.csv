date,day,bells
2027-01-11,A,normal
2027-01-12,B,late start
