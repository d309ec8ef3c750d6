// Runs the real main on a simulated machine, for the tests in command_tests/.
import server/scenarios { CommandResult, run_command, write_file }

// Runs a command, such as "report s", with the school's files in the folder "s".
pub fn run_in(school: Files, command: Str) -> CommandResult {
  var ran = CommandResult {}
  scenarios.run(main, autostart: false, () => {
    write_file("s/pupils.csv", school.pupils)
    write_file("s/bells.csv", school.bells)
    write_file("s/calendar.csv", school.calendar)
    write_file("s/timetable.csv", school.timetable)
    write_file("s/notes.csv", school.notes)
    write_file("s/registers.csv", school.registers)
    if school.trips is some(trips) { write_file("s/trips.csv", trips) }
    if school.office is some(office) { write_file("s/office.csv", office) }
    ran = run_command(command)
  })

  ran
}
