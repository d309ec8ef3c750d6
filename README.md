# absences

Matches parents' absence notes to teachers' lesson-by-lesson marks, and finds what really needs a
call home.
