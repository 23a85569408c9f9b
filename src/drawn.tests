// Random courses that are too large for the model, and are built so that their answer is known.
import random { Rng }
import ./calls
import ./listing { Course, Section }
import ./model { Busy }
import ./samples { course, five_courses, section_at, sections_at, weekday_hours, weekdays }

// It leaves just the 15 morning hours that C1 to C5 need.
pub fn afternoon_job() -> Busy { calls.busy("job", weekdays, "12:00", "18:00") }

pub fn shuffled<T>(edit rng: Rng, take items: List<T>) -> List<T> {
  rng.shuffle(edit items)
  items
}

// Returns the courses in any order, and with each class's sections in any order.
pub fn in_any_order(edit rng: Rng, take courses: List<Course>) -> List<Course> {
  for edit each_course in courses {
    for edit class in each_course.classes { rng.shuffle(edit class.sections) }
  }

  shuffled(edit rng, courses)
}

// Returns courses that fit with the afternoon job, but only if C1 to C5 get every morning hour.
// Each class has a section at an hour of its own, and any number at the other classes' hours.
pub fn tight_courses(edit rng: Rng, others: Size) -> List<Course> {
  mornings = shuffled(edit rng, weekday_hours(9, 11))
  evenings = shuffled(edit rng, weekday_hours(18, 20))
  var courses = five_courses()
  share = [0.4, 0.7, 1.0][rng.below(3)]
  for index, own in mornings {
    hours = weekday_hours(9, 16).filter(hour => hour == own or rng.chance(share))
    courses[index / 3].classes[index % 3].sections = sections_at(hours)
  }

  for index, own in evenings[..others] {
    lures = rng.sample(mornings, 1 + rng.below(14)) + rng.sample(evenings, rng.below(3))
    hours = Set.of(lures + [own]).keys()
    courses.push(course("E{index}", [sections_at(hours)]))
  }

  courses
}

// Returns up to five courses that have one hour too few. Most may have just one section.
pub fn small_clash(edit rng: Rng) -> List<Course> {
  early_or_late = weekday_hours(9, 11) + weekday_hours(19, 19)
  hours = rng.sample(early_or_late, 1 + rng.below(4))
  share_fixed = [0.0, 0.5, 1.0][rng.below(3)]
  List.filled_by(hours.size + 1, i => {
    is_fixed = i < hours.size and rng.chance(share_fixed)
    course("X{i}", [sections_at(if is_fixed { hours[i..i + 1] } else { hours })])
  })
}

// A course with a few lectures that meet twice a week, and many labs and tutorials.
pub fn course_with_labs(edit rng: Rng, code: Str) -> Course {
  daytime = weekday_hours(9, 16)
  lectures = List.filled_by(3 + rng.below(4), i => {
    Section { ..section_at(rng.sample(daytime, 2)), id: "L{i}" }  // Two may meet alike.
  })

  labs = sections_at(rng.sample(daytime, 20 + rng.below(21)))
  tutorials = sections_at(rng.sample(daytime, 20 + rng.below(21)))
  course(code, [lectures, labs, tutorials])
}
