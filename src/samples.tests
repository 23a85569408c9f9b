// Short ways to write a catalog and a problem in a test, and to search it.
import ./catalog { Catalog }
import ./listing { Class, Course, Listing, Meeting, Name, Section, Walk }
import ./problem { Picks, Problem, Restriction }
import ./search { Search }
import ./times { Day, Period, Time, Weeks }

pub fn time(text: Str) -> Time { Time.read(text) else panic("not a time") }
pub fn weeks(text: Str) -> Weeks { Weeks.read(text) else panic("not a list of weeks") }

// Reads "mon 09:00 10:00 north", which may be followed by its weeks.
fn meeting(text: Str) -> Meeting {
  words = text.words().list()
  Meeting {
    day: Day.from_name(words[0]) else panic("not a day"),
    start: time(words[1]),
    end: time(words[2]),
    campus: words[3],
    weeks: words.get(4).map(held => weeks(held)),
  }
}

pub fn section(id: Str, meetings: [Str], take lectures: List<Name>? = none) -> Section {
  Section { id, meetings: meetings.map(text => meeting(text)), lectures }
}

// The classes are a lecture, a lab and a tutorial, as far as there are lists of sections.
pub fn course(code: Str, classes: [List<Section>]) -> Course {
  names = ["lecture", "lab", "tutorial"]
  Course {
    code,
    classes: List.filled_by(classes.size, i => Class { name: names[i], sections: classes[i] }),
  }
}

// A term of 12 weeks, on two campuses that are 20 minutes apart.
pub fn term(take courses: List<Course>) -> Listing {
  Listing {
    weeks: weeks("1-12"),
    campuses: ["north", "city"],
    walks: [Walk { between: ["north", "city"], minutes: 20 }],
    courses,
  }
}

// Each class has this many sections, which all have the same meetings and clash with no other
// class. If they're paired, each lab is permitted with just one lecture.
pub fn wide_course(classes: Size, sections: Size, meetings: Size, are_paired: Bool) -> Course {
  Course {
    code: "WIDE",
    classes: List.filled_by(classes, class => {
      held = List.filled_by(meetings, at => {
        "fri 09:{at.zero_pad(2)} 09:{(at + 1).zero_pad(2)} north {class + 1}"
      })

      Class {
        name: "class{class}",
        sections: List.filled_by(sections, i => {
          lectures: List<Name>? = if are_paired and class > 0 { ["S{i}"] } else { none }
          section("S{i}", held.map(text => text[..]), lectures)
        }),
      }
    }),
  }
}

// ## Sections that meet on the hour

// The day and the hour when a meeting begins. It lasts until the next hour, on the north campus.
pub type Hour = (Day, Int)

pub const weekdays: List<Day> = [:mon, :tue, :wed, :thu, :fri]

// Each weekday's hours from `first` to `last`, from Monday on.
pub fn weekday_hours(first: Int, last: Int) -> List<Hour> {
  weekdays.flat_map(day => range(first, last + 1).map(hour => (day, hour)))
}

// The numbers from `start` up to just before `end`.
pub fn range(start: Int, end: Int) -> List<Int> { List.filled_by(end - start, i => start + i) }

// A section that meets at all of these hours. Its id is such as "mon9", or "mon9wed19".
pub fn section_at(hours: [Hour]) -> Section {
  Section {
    id: hours.map(((day, hour)) => "{day.name}{hour}").join(""),
    meetings: hours.map(((day, hour)) => {
      meeting("{day.name} {hour.zero_pad(2)}:00 {(hour + 1).zero_pad(2)}:00 north")
    }),
  }
}

// One section for each of these hours.
pub fn sections_at(hours: [Hour]) -> List<Section> { hours.map(hour => section_at([hour])) }

// A course with just a lecture, which has a section at each of these hours of one day.
pub fn hourly(code: Str, day: Day, hours: [Int]) -> Course {
  course(code, [sections_at(hours.map(hour => (day, hour)))])
}

// `count` courses that compete for one hour too few. No search is quick to see that they can't fit.
pub fn crowded(count: Size) -> List<Course> {
  List.filled_by(count, i => hourly("CROWD{i}", :sun, range(0, count - 1)))
}

// C1 to C5. Each of their 15 classes has a section on each hour from 09:00 to 16:00, on weekdays.
pub fn five_courses() -> List<Course> {
  daytime = sections_at(weekday_hours(9, 16))
  List.filled_by(5, i => course("C{i + 1}", [daytime, daytime, daytime]))
}

// ## Problems

// A student who wants every course in the listing.
pub fn wanting_all(listed: Listing, restrictions: [Restriction] = []) -> Frozen<Problem> {
  offered = Catalog.of(listed)
  courses = listed.courses.map(each => copy (offered.course(each.code) else panic("no course")))
  Frozen.of(Problem.of(courses, restrictions, offered.walks))
}

pub fn period(day: Day, start: Str, end: Str, held: Str = "1-53") -> Period {
  Period { day, start: time(start), end: time(end), weeks: weeks(held) }
}

pub fn unavailable(name: Str, day: Day, start: Str, end: Str) -> Restriction {
  Restriction { name, periods: [period(day, start, end)] }
}

// A search that has ended, with each timetable that it found, in order.
pub data Run { search: Search, found: List<Picks>, steps: Int }

pub fn run_to_end(wanted: Frozen<Problem>) -> Run {
  var run = Run { search: Search(wanted, wanted.items()), found: [], steps: 0 }
  while not run.search.is_finished() {
    if run.search.step() is some(picks) { run.found.push(picks) }
    run.steps += 1
  }

  run
}
