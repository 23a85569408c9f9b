// A timetable as the portal sees it, with names in place of positions.
import json { Json }
import ./catalog { Class, Slot }
import ./listing { Meeting, Name }
import ./problem { Picks, Problem }
import ./times

// It has one entry for each wanted course, in the order of the call.
pub type Timetable = List<Entry>

pub data Entry is Json {
  course: Text,
  meetings: Map<Text, List<Meeting>>,  // by class
  sections: List<SectionGroup>,
}

// For each class, some sections. Any one from each class makes a permitted enrollment.
pub type SectionGroup = Map<Text, List<Text>>

data Placed { class: read Class, slot: read Slot }

pub fn describe(problem: Problem, campuses: [Name], picks: Picks) -> Timetable {
  List.filled_by(problem.courses.size, course => {
    var placed = List<Placed>()
    for index, required in problem.classes {
      if required.course != course { continue }
      pick = picks[index] else panic("every class of a wanted course has a slot")
      placed.push(Placed { class: required.class.value, slot: required.class.slots[pick] })
    }

    var meetings = Map<Text, List<Meeting>>()
    for each in placed {
      meetings[each.class.name] = each.slot.meetings.map(meeting => named(meeting, campuses))
    }

    Entry { course: problem.courses[course], meetings, sections: section_groups(placed) }
  })
}

fn named(meeting: times.Meeting, campuses: [Name]) -> Meeting {
  times.Period { day, start, end, weeks } = meeting.period
  Meeting { day, start, end, campus: campuses[meeting.campus], weeks }
}

// Lectures at the same time can permit different labs. Those that permit the same ones share a
// group, and one that permits none in some class's slot is left out.
fn section_groups(placed: [Placed]) -> List<SectionGroup> {
  var lectures_by_labs = Map<List<List<Text>>, List<Text>>()
  for lecture in placed[0].slot.sections {
    labs = placed[1..].map(each => {
      each.slot.sections.filter_map(lab => {
        if lab.lectures.has_any(lecture.lectures) { some(copy lab.id) } else { none }
      })
    })

    if labs.all(ids => not ids.is_empty()) {
      lectures_by_labs.get_or_insert(labs, []).push(lecture.id)
    }
  }

  lectures_by_labs.map((labs, lectures) => {
    var group = SectionGroup()
    group[placed[0].class.name] = lectures
    for index, ids in labs { group[placed[index + 1].class.name] = ids }
    group
  })
}
