trip,pupils,from,until
Chess tournament,P6,2027-01-11 13:00,16:00
