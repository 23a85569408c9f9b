import ./samples { time, weeks }

fn meeting(day: Day, start: Str, end: Str, held: Str = "1-12", campus: Campus = 0) -> Meeting {
  period = Period { day, start: time(start), end: time(end), weeks: weeks(held) }
  Meeting { period, campus }
}

expect time("09:30").minutes == 570 and time("24:00").minutes == 1440
expect Time.read(each("", "9:30", "24:01", "25:00", "09:60", "09-30", "+9:30", "é:30")) is none

test "a time reads back" (written: Time) { expect time("{written}") == written }

expect "{weeks("8,1-3,4,53,2")}" == "1-4,8,53"
expect "{every_week}" == "1-53"
expect Weeks.read(each("", "0", "54", "3-2", "1,", "1-", "1-2-3", "99999999999999999999")) is none

test "weeks read back" (bits: u64) {
  written = Weeks { bits: (bits | 1 << 7) & every_week.bits }
  expect weeks("{written}") == written
}

test "meetings clash only in a week and on a day that they share" {
  walks = Walks {}
  lecture = meeting(:mon, "09:00", "10:00", "1,3,5")
  expect walks.clash(lecture, meeting(:mon, "09:59", "11:00", "5-9"))
  expect not walks.clash(lecture, meeting(:mon, "10:00", "11:00"))
  expect not walks.clash(lecture, meeting(:mon, "09:00", "10:00", "2,4,6"))
  expect not walks.clash(lecture, meeting(:tue, "09:00", "10:00"))
}

test "the gap between campuses has to cover the walk" {
  var walks = Walks {}
  walks.minutes[0][1] = 20
  lecture = meeting(:mon, "09:00", "10:00")
  expect walks.clash(lecture, meeting(:mon, "10:19", "11:00", campus: 1))
  expect not walks.clash(lecture, meeting(:mon, "10:20", "11:00", campus: 1))
  expect not walks.clash(lecture, meeting(:mon, "10:00", "11:00", "13", campus: 1))
}

test "a walk can run into the next day, and from Sunday into the next week" {
  var walks = Walks {}
  walks.minutes[0][1] = 20
  day = each(0..7)
  week = each(1, 31, 32, 52)
  late = meeting(Day.all[day], "23:00", "24:00", "{week}")
  for other_day in 0..7 {
    for other_week in 1..=last_week {
      early = meeting(Day.all[other_day], "00:19", "01:00", "{other_week}", campus: 1)
      is_next_day = other_week * 7 + other_day == week * 7 + day + 1
      expect walks.clash(late, early) == is_next_day
    }
  }
}
