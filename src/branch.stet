// A branch of a search: some classes have their slot, and the rest have the slots that still fit.
import bitset { BitSet }
import ./problem { Item, Picks, Problem }

pub type Choice = left_out | settled(Size) | open(List<Size>)

// It has one choice for each of the problem's classes.
pub data Branch { choices: List<Choice> }

// Returns the branch that holds every timetable for `items`.
pub fn Branch.root(problem: Problem, items: [Item]) -> Branch {
  var choices = List<Choice>()
  for class, required in problem.classes {
    if items.has(:course(required.course)) {
      choices.push(:open(available_slots(problem, items, class)))
    } else {
      choices.push(:left_out)
    }
  }

  Branch { choices }
}

fn available_slots(problem: Problem, items: [Item], class: Size) -> List<Size> {
  var available = List<Size>()
  for index, slot in problem.slots(class) {
    if problem.is_available(items, slot) and not slot.lectures.is_empty() { available.push(index) }
  }

  available
}

// Gives an open class one of its slots, and removes whatever that rules out for the others.
pub fn Branch.settle(edit self, problem: Problem, class: Size, index: Size) {
  slot = problem.slots(class)[index]
  lectures = @shared_lectures(problem, class, index)
  @choices[class] = :settled(index)
  for other in 0..@choices.size {
    if edit @choices[other] is :open(options) {
      slots = problem.slots(other)
      is_same_course = problem.classes[other].course == problem.classes[class].course
      options.retain(option => {
        problem.can_attend_both(slot, slots[option])
          and (not is_same_course or slots[option].lectures.has_any(lectures))
      })
    }
  }
}

// Returns the lecture sections that go with this slot and with each that its course already has.
// Comparing pairs isn't enough, since three slots may share lectures two by two and none in all.
fn Branch.shared_lectures(self, problem: Problem, class: Size, index: Size) -> BitSet {
  var lectures = problem.slots(class)[index].lectures
  for other, choice in @choices {
    if choice is :settled(pick) and problem.classes[other].course == problem.classes[class].course {
      lectures.retain_all(problem.slots(other)[pick].lectures)
    }
  }

  lectures
}

// Returns a class that has no slot left, which makes this branch a dead end.
pub fn Branch.stuck_class(self) -> Size? {
  @choices.find_where(choice => choice is :open(options) and options.is_empty())
}

// Returns the timetable of a branch that has no open class.
pub fn Branch.picks(self) -> Picks {
  @choices.map(choice => if choice is :settled(pick) { some(pick) } else { none })
}
