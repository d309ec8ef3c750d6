family,children,from,until,travel,reason
Okafor,Ada,2027-01-11,11:00,,dentist
Novak,all,2027-01-12 12:00,,10,family wedding
