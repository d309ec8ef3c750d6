import ./small_school { refusal, school_of, usual_bells }

// A school for each cell that can hold a time, whose row is valid for any time from 00:01 to 23:58.
fn schools_with_time(time: Str) -> List<Files> {
  var schools = ["early,1,{time},23:59", "early,1,00:00,{time}"].map(
    row => school_of([:cy], bells: "{usual_bells}\n{row}")
  )
  for period in ["2027-01-11 {time},", "2027-01-11,{time}", "2027-01-11,2027-01-12  {time}"] {
    schools.push(school_of([:cy], notes: "Lee,Cy,{period},,ill"))
    schools.push(Files { ..school_of([:cy]), trips: "trip,pupils,from,until\nZoo,P2,{period}" })
  }

  for entry in ["{time},P2,in,,", "00:00,P2,out,{time},"] {
    schools.push(school_of([:cy], office: "2027-01-11,{entry}"))
  }

  schools
}

test "a time is refused, with both readings, just if it could be the afternoon or the night" {
  (hour, digits, minutes) = (each(0..24), each(1, 2), each("01", "58"))
  for files in schools_with_time("{hour.zero_pad(digits)}:{minutes}") {
    message = refusal(() => { _ = parse(files, 15) })
    if digits == 1 and 1 <= hour <= 6 {
      expect message.contains("0{hour}:{minutes}") and message.contains("{hour + 12}:{minutes}")
    } else {
      expect message == ""
    }
  }
}
