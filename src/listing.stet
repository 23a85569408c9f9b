// The catalog file as the registrar writes it. catalog.stet checks it, and groups its sections.
import json { Json }
import ./times { Day, Time, Weeks, day_minutes }

pub type Name = Text where not it.is_blank(), "can't be blank"

pub data Listing is Json {
  weeks: Weeks,  // for each meeting that doesn't give its own
  campuses: List<Name>,
  walks: List<Walk> = [],
  courses: List<Course>,
}

pub data Walk { between: [Name; 2], minutes: u16 where it <= day_minutes }

// A student takes one section of each class. The first class is the course's lecture.
pub data Course { code: Name, classes: List<Class> }
pub data Class { name: Name, sections: List<Section> }

pub data Section {
  id: Name,
  meetings: List<Meeting>,
  lectures: List<Name>? = none,  // the lecture sections that it's permitted with, or none for all
}

pub data Meeting is Json { day: Day, start: Time, end: Time, campus: Name, weeks: Weeks? = none }

// ## What the file means

// A meeting in one of its weeks.
pub data Sitting { week: Int, day: Day, start: Time, end: Time, campus: Name }

pub spec fn Listing.meets(self, meetings: [Meeting], sitting: Sitting) -> Bool {
  any meeting in meetings { @includes(meeting, sitting) }
}

pub spec fn Listing.includes(self, meeting: Meeting, sitting: Sitting) -> Bool {
  (meeting.weeks else @weeks).has(sitting.week)
    and meeting.day == sitting.day
    and meeting.start == sitting.start
    and meeting.end == sitting.end
    and meeting.campus == sitting.campus
}

pub spec fn Listing.has_section(self, code: Text, class: Text, id: Text) -> Bool {
  any course in @courses {
    course.code == code
      and any each in course.classes { each.name == class and each.has_section(id) }
  }
}

pub spec fn Class.has_section(self, id: Text) -> Bool {
  any section in @sections { section.id == id }
}

pub spec fn Class.has_distinct_ids(self) -> Bool { @sections.all_distinct(section => section.id) }

// Whether a section of the class at this position can be taken with the lecture section at that
// one.
pub spec fn Course.permits(self, class: Int, section: Section, lecture: Int) -> Bool {
  if @classes.size == 0 or not (0 <= lecture < @classes[0].sections.size) { return false }
  id = @classes[0].sections[lecture].id
  if class == 0 {
    section.id == id
  } else if section.lectures is some(ids) {
    ids.has(id)
  } else {
    true
  }
}

// Whether the file gives this many minutes for the walk from one campus to another.
pub spec fn Listing.is_walk(self, from: Name, to: Name, minutes: Int) -> Bool {
  if from == to { return minutes == 0 }
  any walk in @walks { walk.joins(from, to) } and every walk in @walks {
    if walk.joins(from, to) { walk.minutes == minutes }
  }
}

pub spec fn Walk.joins(self, a: Name, b: Name) -> Bool {
  (@between[0] == a and @between[1] == b) or (@between[0] == b and @between[1] == a)
}
