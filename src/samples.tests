// Short ways to write a catalog in a test.
import ./listing { Class, Course, Listing, Meeting, Name, Section, Walk }
import ./times { Day, Time, Weeks }

pub fn time(text: Str) -> Time { Time.read(text) else panic("not a time") }
pub fn weeks(text: Str) -> Weeks { Weeks.read(text) else panic("not a list of weeks") }

// Reads "mon 09:00 10:00 north", which may be followed by its weeks.
fn meeting(text: Str) -> Meeting {
  words = text.words().list()
  Meeting {
    day: Day.from_name(words[0]) else panic("not a day"),
    start: time(words[1]),
    end: time(words[2]),
    campus: words[3],
    weeks: words.get(4).map(held => weeks(held)),
  }
}

pub fn section(id: Str, meetings: [Str], take lectures: List<Name>? = none) -> Section {
  Section { id, meetings: meetings.map(text => meeting(text)), lectures }
}

// The classes are a lecture, a lab and a tutorial, as far as there are lists of sections.
pub fn course(code: Str, classes: [List<Section>]) -> Course {
  names = ["lecture", "lab", "tutorial"]
  Course {
    code,
    classes: List.filled_by(classes.size, i => Class { name: names[i], sections: classes[i] }),
  }
}

// A term of 12 weeks, on two campuses that are 20 minutes apart.
pub fn term(take courses: List<Course>) -> Listing {
  Listing {
    weeks: weeks("1-12"),
    campuses: ["north", "city"],
    walks: [Walk { between: ["north", "city"], minutes: 20 }],
    courses,
  }
}
