// What one student asks for, and what it means for a timetable to fit that.
import ./catalog { Class, Course, Slot }
import ./times { Meeting, Period, Walks }

// Hours when the student is unavailable.
pub data Restriction { name: Text, periods: List<Period> }

// A section that's full, by its course's position in the problem and its class's in that course.
pub data Full { course: Size, class: Size, id: Text }

// One thing that a timetable has to suit, by its position in the problem's list of that kind.
pub type Item = course(Size) | restriction(Size) | full(Size)

pub data Required { course: Size, class: Frozen<Class> }

pub type Problem {
  pub readonly courses: List<Course>,
  pub readonly classes: List<Required>,    // those of all the courses, in order
  pub readonly first_classes: List<Size>,  // where each course's classes begin
  pub readonly restrictions: List<Restriction>,
  pub readonly full: List<Full>,
  pub readonly walks: Frozen<Walks>,
  pub readonly most_meetings: Size,  // in any one slot
}
  claim are_in_order(@courses, @classes, @first_classes)
  claim every each in @full { each.is_among(@courses) }

pub spec fn Full.is_among(self, courses: [Course]) -> Bool {
  @course < courses.size and @class < courses[@course].classes.size
}

// A timetable, as the search, the scorer and the reply all take it. For each of the problem's
// classes, it has the position of one of that class's slots.
//
// While a conflict is being explained, a search leaves some courses out. Their classes then have
// the pick `no_pick`, so only the search's items say which picks count.
pub type Picks = List<Size>
pub const no_pick = 0

// For each of the problem's classes, the ids of its full sections.
pub type FullIds = List<Set<Text>>

pub fn Problem.of(
  courses: [Course],
  take restrictions: List<Restriction>,
  take walks: Frozen<Walks>,
  take full: List<Full> = [],
) -> Problem {
  proved require every each in full { each.is_among(courses) }
  claim result.restrictions == restrictions and identical(result.walks, walks)
  claim result.full == full

  // It has each class of each course, once.
  claim identical(result.courses, courses)
  claim every required in result.classes { required.course < courses.size }
  claim every index, course in courses { classes_of(result.classes, index) == course.classes }

  var classes = List<Required>(), first_classes = List<Size>(), most_meetings: Size = 0
  for index, course in courses {
    invariant are_in_order(courses[..index], classes, first_classes)

    first_classes.push(classes.size)
    for class in course.classes {
      classes.push(Required { course: index, class })
      for slot in class.slots { most_meetings = max(most_meetings, slot.meetings.size) }
    }
  }

  Problem { courses, classes, first_classes, restrictions, full, walks, most_meetings }
}

pub spec fn are_in_order(courses: [Course], classes: [Required], first_classes: [Size]) -> Bool {
  opaque
  first_classes.size == courses.size
    and every index, course in courses {
      every position, class in course.classes {
        at = first_classes[index] + position
        at < classes.size and classes[at].course == index and identical(classes[at].class, class)
      }
    }
    and every at, required in classes {
      required.course < courses.size
        and 0 <= at - first_classes[required.course] < courses[required.course].classes.size
    }
}

// The part of `values`, which has one for each of the problem's classes, that's for one course.
pub spec fn Problem.course_part<T: Exact>(self, course: Int, values: [T]) -> [T] {
  if not (0 <= course < min(@courses.size, @first_classes.size)) { return [] }
  first = @first_classes[course]
  end = first + @courses[course].classes.size
  if end <= values.size { values[first..end] } else { [] }
}

spec fn classes_of(classes: [Required], course: Int) -> [Frozen<Class>] {
  classes.filter(required => required.course == course).map(required => required.class)
}

pub fn Problem.items(self) -> List<Item> {
  claim @is_everything(result)

  var items = List<Item>()
  for index in 0..@courses.size { items.push(:course(index)) }
  for index in 0..@restrictions.size { items.push(:restriction(index)) }
  for index in 0..@full.size { items.push(:full(index)) }
  items
}

pub fn Problem.slots(self, class: Int) -> [Slot] { @classes[class].class.slots }

pub fn Problem.slot_count(self) -> Int { @classes.sum(required => required.class.slots.size) }

pub spec fn Problem.option_count(self) -> Int {
  claim result >= 0

  @classes.sum(required => required.class.slots.size)
}

// Returns true if the slot avoids each restriction that's among `items`.
pub fn Problem.is_available(self, items: [Item], slot: Slot) -> Bool {
  claim result == @avoids_restrictions(items, slot)

  for index, restriction in @restrictions {
    if restriction.rules_out(slot) and items.has(:restriction(index)) { return false }
  }

  true
}

fn Restriction.rules_out(self, slot: Slot) -> Bool {
  @periods.any(period => slot.meetings.any(meeting => period.overlaps(meeting.period)))
}

// Returns the full sections that are among `items`, in the form that's quick to look up.
pub fn Problem.full_ids(self, items: [Item]) -> FullIds {
  claim @are_full_ids(items, result)

  var ids = List.filled_by(@classes.size, _ => Set<Text>())
  for done, item in items {
    invariant @are_full_ids(items[..done], ids)

    if item is :full(index) and @full.get(index) is some(each) {
      ids[@first_classes[each.course] + each.class].add(each.id)
    }
  }

  ids
}

pub fn Problem.can_attend_both(self, a: Slot, b: Slot) -> Bool {
  claim result == @never_clash(a, b)
  claim result == @never_clash(b, a)

  a.meetings.all(x => b.meetings.all(y => not @walks.clash(x, y)))
}

// ## What a timetable has to be

pub spec fn Problem.has_item(self, item: Item) -> Bool {
  match item {
    :course(index) => index < @courses.size
    :restriction(index) => index < @restrictions.size
    :full(index) => index < @full.size
  }
}

pub spec fn Problem.is_everything(self, items: [Item]) -> Bool {
  every index: Size {
    items.has(:course(index)) == (index < @courses.size)
      and items.has(:restriction(index)) == (index < @restrictions.size)
      and items.has(:full(index)) == (index < @full.size)
  }
}

// Whether `picks` is a timetable for the courses, restrictions and full sections in `items`.
pub spec fn Problem.fits(self, items: [Item], picks: [Size]) -> Bool {
  picks.size == @classes.size
    and @has_each_class_once(items, picks)
    and @has_no_clash(items, picks)
    and @has_permitted_labs(items, picks)
}

// Each class of a wanted course has one slot, outside the unavailable hours. No other class has
// any.
pub spec fn Problem.has_each_class_once(self, items: [Item], picks: [Size]) -> Bool {
  every class, pick in picks {
    if @is_wanted(items, class) { @is_usable(items, class, pick) } else { pick == no_pick }
  }
}

pub spec fn Problem.has_no_clash(self, items: [Item], picks: [Size]) -> Bool {
  every a, x in picks {
    every b, y in picks {
      if a != b and @is_wanted(items, a) and @is_wanted(items, b) { @are_apart(a, x, b, y) }
    }
  }
}

// Each course has one lecture section that each of its slots goes with, by a section that isn't
// full.
pub spec fn Problem.has_permitted_labs(self, items: [Item], picks: [Size]) -> Bool {
  every class in 0..picks.size {
    if @is_wanted(items, class) {
      any lecture: Size { @suits_course(items, picks, class, lecture) }
    }
  }
}

pub spec fn Problem.suits_course(
  self,
  items: [Item],
  picks: [Size],
  class: Int,
  lecture: Size,
) -> Bool {
  every other, pick in picks {
    if @is_same_course(class, other) { @goes_with(items, other, pick, lecture) }
  }
}

pub spec fn Problem.is_wanted(self, items: [Item], class: Int) -> Bool {
  0 <= class < @classes.size and items.has(:course(@classes[class].course))
}

pub spec fn Problem.is_same_course(self, a: Int, b: Int) -> Bool {
  0 <= a < @classes.size and 0 <= b < @classes.size and @classes[a].course == @classes[b].course
}

pub spec fn Problem.has_slot(self, class: Int, slot: Int) -> Bool {
  0 <= class < @classes.size and 0 <= slot < @classes[class].class.slots.size
}

pub spec fn Problem.is_usable(self, items: [Item], class: Int, slot: Int) -> Bool {
  @has_slot(class, slot) and @avoids_restrictions(items, @classes[class].class.slots[slot])
}

pub spec fn Problem.are_apart(self, a: Int, x: Int, b: Int, y: Int) -> Bool {
  @has_slot(a, x)
    and @has_slot(b, y)
    and @never_clash(@classes[a].class.slots[x], @classes[b].class.slots[y])
}

pub spec fn Problem.goes_with(self, items: [Item], class: Int, slot: Int, lecture: Size) -> Bool {
  opaque
  @has_slot(class, slot) and any section in @classes[class].class.slots[slot].sections {
    section.lectures.has(lecture) and not @is_full(items, class, section.id)
  }
}

pub spec fn Problem.is_full(self, items: [Item], class: Int, id: Text) -> Bool {
  opaque
  any index, each in @full {
    items.has(:full(index))
      and each.id == id
      and @first_classes.get(each.course) is some(first)
      and first + each.class == class
  }
}

pub spec fn Problem.are_full_ids(self, items: [Item], full: [Set<Text>]) -> Bool {
  full.size == @classes.size and every class, ids in full {
    every id: Text { ids.has(id) == @is_full(items, class, id) }
  }
}

pub spec fn Problem.avoids_restrictions(self, items: [Item], slot: Slot) -> Bool {
  opaque
  every index, restriction in @restrictions {
    if items.has(:restriction(index)) {
      every period in restriction.periods {
        every meeting in slot.meetings { not period.overlaps(meeting.period) }
      }
    }
  }
}

pub spec fn Problem.never_clash(self, a: Slot, b: Slot) -> Bool {
  opaque
  every x in a.meetings {
    every y in b.meetings { not @walks.clash(x, y) }
  }
}

// Whether `picks` has the position of a slot for each class.
pub spec fn Problem.has_every_class(self, picks: [Size]) -> Bool {
  picks.size == @classes.size and every class, pick in picks { @has_slot(class, pick) }
}

// Whether `values` has one for each slot of each class.
pub spec fn Problem.is_for_each_slot(self, values: [List<Int>]) -> Bool {
  values.size == @classes.size
    and every class, required in @classes { values[class].size == required.class.slots.size }
}

// Whether no slot's meetings clash with each other.
pub spec fn Problem.can_attend_each_slot(self) -> Bool {
  opaque
  every required in @classes {
    every slot in required.class.slots { catalog.never_clash(@walks.value, slot.meetings) }
  }
}

// Whether each class has a slot, and no two of those clash.
pub spec fn Problem.is_timetable(self, picks: [Size]) -> Bool {
  @has_every_class(picks) and @can_attend_all(picks)
}

pub spec fn Problem.can_attend_all(self, picks: [Size]) -> Bool {
  every a, x in picks {
    every b, y in picks { a == b or @are_apart(a, x, b, y) }
  }
}

// The meetings of the first classes, as far as there are picks.
pub spec fn Problem.meetings_in(self, picks: [Size]) -> [Meeting] {
  claim every meeting: Meeting {
    result.has(meeting) == any class, pick in picks { @meetings_of(class, pick).has(meeting) }
  }

  last = picks.last() else return []
  @meetings_in(picks[..picks.size - 1]) + @meetings_of(picks.size - 1, last)
}

pub spec fn Problem.meetings_of(self, class: Int, slot: Int) -> [Meeting] {
  if @has_slot(class, slot) { @classes[class].class.slots[slot].meetings } else { [] }
}

// ## What an explanation has to be

pub spec fn Problem.can_fit(self, items: [Item]) -> Bool {
  any picks: Picks { @fits(items, picks) }
}

pub spec fn Problem.can_fit_without(self, items: [Item], dropped: Item) -> Bool {
  @can_fit(items.filter(item => item != dropped))
}

pub spec fn Problem.is_minimal_conflict(self, items: [Item]) -> Bool {
  not @can_fit(items) and every item in items { @can_fit_without(items, item) }
}

// Asking for less never makes a problem impossible.
pub proof fn fewer_items_fit(problem: Problem, more: [Item], fewer: [Item]) {
  require every item in fewer { more.has(item) }
  claim if problem.can_fit(more) { problem.can_fit(fewer) }

  prove every class: Size {
    every id: Text {
      if problem.is_full(fewer, class, id) { problem.is_full(more, class, id) }
    }
  }

  prove every picks: Picks {
    if problem.fits(more, picks) { problem.can_fit(fewer) }
  } by {
    spec kept = range_list(0, picks.size)
      .map(class => if problem.is_wanted(fewer, class) { picks[class] } else { no_pick })
    prove every class in 0..picks.size {
      every lecture: Size {
        if problem.is_wanted(fewer, class) and problem.suits_course(more, picks, class, lecture) {
          problem.suits_course(fewer, kept, class, lecture)
        }
      }
    }

    prove problem.fits(fewer, kept)
  }
}

pub proof fn fitting_picks_are_a_timetable(problem: Problem, items: [Item], picks: [Size]) {
  about problem.is_everything(items), problem.fits(items, picks)
  claim if problem.is_everything(items) and problem.fits(items, picks) {
    problem.is_timetable(picks)
  }
}

pub proof fn clashes_go_both_ways(problem: Problem, a: Int, x: Int, b: Int, y: Int) {
  claim problem.are_apart(a, x, b, y) == problem.are_apart(b, y, a, x)
}
