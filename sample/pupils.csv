pupil,name,family,phone
P1,Ada Okafor,Okafor,07700 900101
P2,Ben Okafor,Okafor,07700 900101
P3,Cy Lee,Lee,07700 900102
P4,Dina Haddad,Haddad,07700 900103
P5,Eli Novak,Novak,07700 900104
P6,Fay Novak,Novak,07700 900104
