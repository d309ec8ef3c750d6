pupil,day,period,class
P1,A,1,Y7 Maths
P1,A,2,Y7 English
P1,A,3,Y7 Art
P1,A,4,Y7 Science
P1,B,1,Y7 French
P1,B,2,Y7 Maths
P1,B,3,Y7 PE
P1,B,4,Y7 English
P2,A,1,Y9 History
P2,A,2,Y9 French
P2,A,3,Y9 Maths
P2,A,4,Y9 PE
P2,B,1,Y9 Science
P2,B,2,Y9 Art
P2,B,3,Y9 English
P2,B,4,Y9 Maths
P3,A,1,Y7 Maths
P3,A,2,Y7 English
P3,A,3,Y7 Art
P3,A,4,Y7 Science
P3,B,1,Y7 French
P3,B,2,Y7 Maths
P3,B,3,Y7 PE
P3,B,4,Y7 English
P4,A,1,Y9 History
P4,A,2,Y9 French
P4,A,3,Y9 Maths
P4,A,4,Y9 PE
P4,B,1,Y9 Science
P4,B,2,Y9 Art
P4,B,3,Y9 English
P4,B,4,Y9 Maths
P5,A,1,Y9 History
P5,A,2,Y9 French
P5,A,3,Y9 Maths
P5,A,4,Y9 PE
P5,B,1,Y9 Science
P5,B,2,Y9 Art
P5,B,3,Y9 English
P5,B,4,Y9 Maths
P6,A,1,Y7 Maths
P6,A,2,Y7 English
P6,A,3,Y7 Art
P6,A,4,Y7 Science
P6,B,1,Y7 French
P6,B,2,Y7 Maths
P6,B,3,Y7 PE
P6,B,4,Y7 English
