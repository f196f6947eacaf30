import ./office { add_case, ana, at, empty_day, upstairs }

test "a lawyer isn't counted as coming from a case that they can't get to" {
  var day = empty_day()
  _ = add_case(edit day, upstairs, "9:50", ana)
  case = add_case(edit day, upstairs, "10:06", none)
  day.set_file_read(case, ana, true)
  expect judge(Outlook(day, at("9:30")), case, ana).0 == :fits

  // From the entrance, it's seven minutes to the third floor.
  day.set_presence(ana, :out_until(at("10:00")))
  expect judge(Outlook(day, at("9:30")), case, ana) == (Standing.tight, "Would be 1 min late.")
}

test "nor is the time when they'd be ready counted from such a case" {
  var day = empty_day()
  _ = add_case(edit day, upstairs, "9:50", ana)
  case = add_case(edit day, upstairs, "10:08", none)
  day.set_file_read(case, ana, true)
  day.set_presence(ana, :out_until(at("10:00")))
  expect judge(Outlook(day, at("9:30")), case, ana)
    == (Standing.fits, "Ready by 10:07: 7 min to walk, knows the file.")
}
