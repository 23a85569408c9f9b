// The term's courses.
import json { Json }

pub data Listing is Json { courses: List<Course> }
pub data Course is Json { code: Text }

pub type Catalog { courses: Map<Text, Course> }

pub fn Catalog.of(listing: Listing) -> Catalog {
  Catalog { courses: Map.of(listing.courses, course => (course.code, course)) }
}

pub fn Catalog.course(self, code: Str) -> Course? { @courses.get(code) }
