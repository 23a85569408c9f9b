// What one student asks for, and what it means for a timetable to fit that.
import ./catalog { Class, Course, Slot }
import ./times { Period, Walks }

// Hours when the student is unavailable.
pub data Restriction { name: Text, periods: List<Period> }

// One thing that the student asks for, by its position in the problem's courses or restrictions.
pub type Item = course(Size) | restriction(Size)

pub data Required { course: Size, class: Frozen<Class> }

pub data Problem {
  courses: List<Text>,
  classes: List<Required>,
  restrictions: List<Restriction>,
  walks: Frozen<Walks>,
  most_meetings: Size,  // in any one slot
}

// For each of a problem's classes, the position of its slot. It's none if the class's course is
// left out, which only happens while a conflict is being explained.
pub type Picks = List<Size?>

pub fn Problem.of(
  courses: [Course],
  take restrictions: List<Restriction>,
  take walks: Frozen<Walks>,
) -> Problem {
  var classes = List<Required>(), most_meetings: Size = 0
  for index, course in courses {
    for class in course.classes {
      classes.push(Required { course: index, class })
      for slot in class.slots { most_meetings = max(most_meetings, slot.meetings.size) }
    }
  }

  Problem {
    courses: courses.map(course => course.code),
    classes,
    restrictions,
    walks,
    most_meetings,
  }
}

pub fn Problem.items(self) -> List<Item> {
  var items = List<Item>()
  for index in 0..@courses.size { items.push(:course(index)) }
  for index in 0..@restrictions.size { items.push(:restriction(index)) }
  items
}

pub fn Problem.slots(self, class: Int) -> [Slot] { @classes[class].class.slots }

pub fn Problem.slot_count(self) -> Int { @classes.sum(required => required.class.slots.size) }

// Returns true if the slot avoids each restriction that's among `items`.
pub fn Problem.is_available(self, items: [Item], slot: Slot) -> Bool {
  for index, restriction in @restrictions {
    if restriction.rules_out(slot) and items.has(:restriction(index)) { return false }
  }

  true
}

fn Restriction.rules_out(self, slot: Slot) -> Bool {
  @periods.any(period => slot.meetings.any(meeting => period.overlaps(meeting.period)))
}

pub fn Problem.can_attend_both(self, a: Slot, b: Slot) -> Bool {
  a.meetings.all(x => b.meetings.all(y => not @walks.clash(x, y)))
}
