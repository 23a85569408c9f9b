// The catalog file as the registrar writes it. catalog.stet checks it, and groups its sections.
import json { Json }
import ./times { Day, Time, Weeks }

pub type Name = Text where not it.is_blank(), "can't be blank"

pub data Listing is Json {
  weeks: Weeks,  // for each meeting that doesn't give its own
  campuses: List<Name>,
  walks: List<Walk> = [],
  courses: List<Course>,
}

pub data Walk { between: [Name; 2], minutes: u16 }

// A student takes one section of each class. The first class is the course's lecture.
pub data Course { code: Name, classes: List<Class> }
pub data Class { name: Name, sections: List<Section> }

pub data Section {
  id: Name,
  meetings: List<Meeting>,
  lectures: List<Name>? = none,  // the lecture sections that it's permitted with, or none for all
}

pub data Meeting is Json { day: Day, start: Time, end: Time, campus: Name, weeks: Weeks? = none }
