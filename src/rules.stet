// The rules of NOTES.md, in terms of the catalog file, a call and its replies. They use nothing
// that the search is made of, and only claims use them.
import ./listing { Course, Listing, Meeting, Section, Sitting }
import ./protocol { Unavailable }

// ## Clashes

// Whether a student who leaves `from` as it ends reaches `to` by its start.
pub spec fn is_on_time(listed: Listing, from: Sitting, to: Sitting) -> Bool {
  any walk: u16 {
    listed.is_walk(from.campus, to.campus, walk) and from.end.minutes + walk <= to.start.minutes
  }
}

pub spec fn can_attend_both(listed: Listing, a: Sitting, b: Sitting) -> Bool {
  a.week != b.week or a.day != b.day or is_on_time(listed, a, b) or is_on_time(listed, b, a)
}

pub spec fn are_apart(listed: Listing, some_meetings: [Meeting], others: [Meeting]) -> Bool {
  opaque
  every a: Sitting {
    every b: Sitting {
      if listed.meets(some_meetings, a) and listed.meets(others, b) {
        can_attend_both(listed, a, b)
      }
    }
  }
}

pub spec fn can_attend_all(listed: Listing, meetings: [Meeting]) -> Bool {
  opaque
  every a: Sitting {
    every b: Sitting {
      if listed.meets(meetings, a) and listed.meets(meetings, b) and a != b {
        can_attend_both(listed, a, b)
      }
    }
  }
}

pub spec fn falls_in(sitting: Sitting, hours: Unavailable) -> Bool {
  hours.weeks.has(sitting.week)
    and hours.days.has(sitting.day)
    and sitting.start.minutes < hours.end.minutes
    and hours.start.minutes < sitting.end.minutes
}

pub spec fn avoid(listed: Listing, meetings: [Meeting], hours: Unavailable) -> Bool {
  opaque
  every sitting: Sitting {
    if listed.meets(meetings, sitting) { not falls_in(sitting, hours) }
  }
}
