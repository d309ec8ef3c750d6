date,period,class,pupil,mark
2027-01-11,1,Y7 Maths,P1,absent
2027-01-11,1,Y7 Maths,P3,present
2027-01-11,1,Y7 Maths,P6,present
2027-01-11,1,Y9 History,P2,absent
2027-01-11,1,Y9 History,P4,present
2027-01-11,1,Y9 History,P5,present
2027-01-11,2,Y7 English,P1,late
2027-01-11,2,Y7 English,P3,present
2027-01-11,2,Y7 English,P6,present
2027-01-11,2,Y9 French,P2,absent
2027-01-11,2,Y9 French,P4,absent
2027-01-11,2,Y9 French,P5,absent
2027-01-11,3,Y7 Art,P1,present
2027-01-11,3,Y7 Art,P3,absent
2027-01-11,3,Y7 Art,P6,present
2027-01-11,3,Y9 Maths,P2,present
2027-01-11,3,Y9 Maths,P4,present
2027-01-11,3,Y9 Maths,P5,present
2027-01-11,4,Y7 Science,P1,present
2027-01-11,4,Y7 Science,P3,absent
2027-01-11,4,Y7 Science,P6,absent
2027-01-11,4,Y9 PE,P2,present
2027-01-11,4,Y9 PE,P4,present
2027-01-11,4,Y9 PE,P5,present
