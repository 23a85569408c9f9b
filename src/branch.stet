// A branch of a search: some classes have their slot, and the rest have the slots that still fit.
import bitset { BitSet }
import ./pairings { Pairings }
import ./problem { Item, Picks, Problem, clashes_go_both_ways, no_pick }

pub type Choice = left_out | settled(Size) | unsettled(List<Size>)

// It has one choice for each of the problem's classes.
pub data Branch { choices: List<Choice>, pairings: Frozen<Pairings> }

// Whether `picks` is one of the ways to finish this branch.
pub spec fn Branch.holds(self, picks: [Size]) -> Bool {
  picks.size == @choices.size and every class, choice in @choices {
    if choice is :left_out { picks[class] == no_pick } else { choice.offers(picks[class]) }
  }
}

pub spec fn Choice.offers(self, slot: Size) -> Bool {
  match self {
    :left_out => false
    :settled(pick) => pick == slot
    :unsettled(options) => options.has(slot)
  }
}

// Whether each class and slot that the branch mentions is one of the problem's.
pub spec fn Branch.is_within(self, problem: Problem) -> Bool {
  opaque
  @choices.size == problem.classes.size and every class, choice in @choices {
    every slot: Size {
      if choice.offers(slot) { problem.has_slot(class, slot) }
    }
  }
}

// Whether each slot that the branch offers fits with all the slots that it has settled.
pub spec fn Branch.is_consistent(self, problem: Problem, items: [Item]) -> Bool {
  @choices.size == problem.classes.size
    and @pairings.are_for(problem, items)
    and every class, choice in @choices {
      (choice is not :left_out) == problem.is_wanted(items, class)
    }
    and every class, choice in @choices {
      every slot: Size {
        if choice.offers(slot) { @can_take(problem, items, class, slot) }
      }
    }
}

pub spec fn Branch.can_take(self, problem: Problem, items: [Item], class: Int, slot: Size) -> Bool {
  problem.is_usable(items, class, slot)
    and every other, choice in @choices {
      if other != class and choice is :settled(pick) { problem.are_apart(other, pick, class, slot) }
    }
    and any lecture: Size {
      @pairings.goes_with(problem, class, slot, lecture) and @suits_settled(problem, class, lecture)
    }
}

pub spec fn Branch.suits_settled(self, problem: Problem, class: Int, lecture: Size) -> Bool {
  every other, choice in @choices {
    if problem.is_same_course(class, other) and choice is :settled(pick) {
      @pairings.goes_with(problem, other, pick, lecture)
    }
  }
}

// How many slots are still on offer to the unsettled classes. Every split of a branch lowers it.
pub spec fn Branch.option_count(self) -> Int {
  claim result >= 0

  @choices.sum(choice => choice.option_count())
}

pub spec fn Choice.option_count(self) -> Int {
  if self is :unsettled(options) { options.size } else { 0 }
}

// Returns the branch that holds every timetable for `items`.
pub fn Branch.root(problem: Problem, items: [Item]) -> Branch {
  claim result.is_consistent(problem, items)
  claim result.option_count() <= problem.option_count()
  claim every picks: Picks {
    if problem.fits(items, picks) { result.holds(picks) }
  }

  pairings = Pairings.of(problem, items)
  var choices = List<Choice>()
  for class, required in problem.classes {
    // Each class so far is offered every slot that it could take by itself.
    invariant choices.size == class
    invariant every done, choice in choices {
      (if problem.is_wanted(items, done) { choice is :unsettled(_) } else { choice is :left_out })
        and every slot: Size {
          choice.offers(slot)
            == (problem.is_wanted(items, done)
              and problem.is_usable(items, done, slot)
              and any lecture: Size { pairings.goes_with(problem, done, slot, lecture) })
        }
    }

    if items.has(:course(required.course)) {
      choices.push(:unsettled(available_slots(problem, items, pairings, class)))
    } else {
      choices.push(:left_out)
    }
  }

  Branch { choices, pairings: Frozen.of(pairings) }
}

fn available_slots(problem: Problem, items: [Item], pairings: Pairings, class: Size) -> List<Size> {
  claim class < problem.classes.size and result.size <= problem.classes[class].class.slots.size
  claim every slot: Size {
    result.has(slot)
      == (problem.is_usable(items, class, slot)
        and any lecture: Size { pairings.goes_with(problem, class, slot, lecture) })
  }

  var available = List<Size>()
  for index, slot in problem.slots(class) {
    if problem.is_available(items, slot)
        and not pairings.lectures(problem, class, index).is_empty() {
      available.push(index)
    }
  }

  available
}

// Gives an unsettled class one of its slots, and removes whatever that rules out for the others.
pub fn Branch.settle(edit self, problem: Problem, class: Size, index: Size) {
  proved require @is_within(problem)
  proved require class < @choices.size
    and @choices[class] is :unsettled(options)
    and options.has(index)
  claim @option_count() < (old self).option_count()
  claim every items: List<Item> {
    if (old self).is_consistent(problem, items) { @is_consistent(problem, items) }
  }

  // It keeps only the timetables that take this slot, and loses none of those that fit.
  claim every picks: Picks {
    if @holds(picks) { (old self).holds(picks) and picks[class] == index }
  }

  claim every items: List<Item> {
    every picks: Picks {
      if (old self).is_consistent(problem, items)
          and problem.fits(items, picks)
          and (old self).holds(picks)
          and picks[class] == index {
        @holds(picks)
      }
    }
  }

  spec before = self
  @narrow(problem, class, index)

  // A timetable's other slots survive, since they're apart from this one and share its lecture.
  prove every items: List<Item> {
    every picks: Picks {
      if before.is_consistent(problem, items)
          and problem.fits(items, picks)
          and before.holds(picks)
          and picks[class] == index {
        every other, pick in picks {
          if other != class and problem.is_wanted(items, other) {
            before.survives(problem, class, index, other, pick)
          }
        }
      }
    }
  }

  // The new slot was kept apart from each settled one, so each of those is apart from it.
  prove every other, choice in before.choices {
    if choice is :settled(pick) {
      problem.are_apart(other, pick, class, index) == problem.are_apart(class, index, other, pick)
    }
  } by {
    // A clash doesn't depend on which slot is named first.
    if choice is :settled(pick) { clashes_go_both_ways(problem, other, pick, class, index) }
  }

  prove every other, choice in @choices {
    if other != class and choice is :settled(pick) {
      before.choices[other] is :settled(earlier) and earlier == pick
    }
  }

  prove every other, choice in @choices {
    every slot: Size {
      if choice.offers(slot) { before.choices[other].offers(slot) }
    }
  }

  prove every other in 0..@choices.size {
    every lecture: Size {
      @suits_settled(problem, other, lecture)
        == (before.suits_settled(problem, other, lecture)
          and if problem.is_same_course(other, class) {
            @pairings.goes_with(problem, class, index, lecture)
          })
    }
  }
}

// The work of `settle`, with claims that say just what it does to each choice.
fn Branch.narrow(edit self, problem: Problem, class: Size, index: Size) {
  proved require @is_within(problem) and problem.has_slot(class, index)
  claim @choices.size == (old @choices).size and class < @choices.size
  claim identical(@pairings, old @pairings)
  claim @choices[class] is :settled(pick) and pick == index
  claim every other, choice in old @choices {
    @choices[other].option_count() <= choice.option_count()
  }

  claim every other, choice in old @choices {
    if other != class {
      if choice is :unsettled(_) {
        @choices[other] is :unsettled(_) and every slot: Size {
          @choices[other].offers(slot)
            == (choice.offers(slot) and (old self).survives(problem, class, index, other, slot))
        }
      } else {
        @choices[other] == choice
      }
    }
  }

  slot = problem.slots(class)[index]
  lectures = @shared_lectures(problem, class, index)
  @choices[class] = :settled(index)
  for other in 0..@choices.size {
    if edit @choices[other] is :unsettled(options) {
      slots = problem.slots(other)
      prove every option in options { option < slots.size }
      is_same_course = problem.classes[other].course == problem.classes[class].course
      options.retain(option => {
        problem.can_attend_both(slot, slots[option])
          and (not is_same_course or @pairings.lectures(problem, other, option).has_any(lectures))
      })
    }
  }
}

spec fn Branch.survives(
  self,
  problem: Problem,
  class: Size,
  index: Size,
  other: Int,
  slot: Size,
) -> Bool {
  problem.are_apart(class, index, other, slot)
    and if problem.is_same_course(class, other) {
      any lecture: Size {
        @pairings.goes_with(problem, other, slot, lecture)
          and @pairings.goes_with(problem, class, index, lecture)
          and @suits_settled(problem, class, lecture)
      }
    }
}

// Returns the lecture sections that go with this slot and with each that its course already has.
// Comparing pairs isn't enough, since three slots may share lectures two by two and none in all.
fn Branch.shared_lectures(self, problem: Problem, class: Size, index: Size) -> BitSet {
  proved require @is_within(problem) and problem.has_slot(class, index)
  claim every lecture: Size {
    result.has(lecture)
      == (@pairings.goes_with(problem, class, index, lecture)
        and @suits_settled(problem, class, lecture))
  }

  var lectures = copy @pairings.lectures(problem, class, index)
  for other, choice in @choices {
    if choice is :settled(pick) and problem.classes[other].course == problem.classes[class].course {
      lectures.retain_all(@pairings.lectures(problem, other, pick))
    }
  }

  lectures
}

pub spec fn Branch.is_stuck(self) -> Bool {
  any choice in @choices { choice is :unsettled(options) and options.size == 0 }
}

// Returns a class that has no slot left, which makes this branch a dead end.
pub fn Branch.stuck_class(self) -> Size? {
  claim (result is not none) == @is_stuck()
  claim if result is not none {
    every picks: Picks { not @holds(picks) }
  }

  @choices.find_where(choice => choice is :unsettled(options) and options.is_empty())
}

// Returns the timetable of a branch that has no unsettled class.
pub fn Branch.picks(self) -> Picks {
  proved require every choice in @choices { choice is not :unsettled(_) }
  claim every picks: Picks { @holds(picks) == (picks == result) }
  claim every problem: Problem {
    every items: List<Item> {
      if @is_consistent(problem, items) { problem.fits(items, result) }
    }
  }

  picks = @choices.map(choice => if choice is :settled(pick) { pick } else { no_pick })

  // Each wanted class is settled on a slot that it can take. The proof is slow without this.
  prove every problem: Problem {
    every items: List<Item> {
      every class, pick in picks {
        if @is_consistent(problem, items) and problem.is_wanted(items, class) {
          @choices[class] == :settled(pick) and @can_take(problem, items, class, pick)
        }
      }
    }
  }

  picks
}

// Returns a copy in which an unsettled class can't take this slot.
pub fn Branch.without(self, class: Size, slot: Size) -> Branch {
  proved require class < @choices.size and @choices[class] is :unsettled(_)
  claim if not @is_stuck()
      and @choices[class] is :unsettled(options)
      and options.any(other => other != slot) {
    not result.is_stuck()
  }

  claim if @choices[class].offers(slot) { result.option_count() < @option_count() }
  claim every picks: Picks {
    result.holds(picks) == (@holds(picks) and picks[class] != slot)
  }

  claim every problem: Problem {
    every items: List<Item> {
      if @is_consistent(problem, items) { result.is_consistent(problem, items) }
    }
  }

  var rest = self
  :unsettled(options) = @choices[class] else panic("the class is unsettled")
  rest.choices[class] = :unsettled(options.filter(option => option != slot))
  rest
}

// Returns a copy in which each unsettled class has only its slots with the fewest `avoided`
// minutes.
pub fn Branch.least_avoided(self, problem: Problem, avoided: [List<Int>]) -> Branch {
  proved require @is_within(problem) and problem.is_for_each_slot(avoided)
  claim result.option_count() <= @option_count()
  claim every items: List<Item> {
    if @is_consistent(problem, items) { result.is_consistent(problem, items) }
  }

  choices = List.filled_by(@choices.size, class => @choices[class].least_avoided(avoided[class]))
  Branch { choices, pairings: @pairings }
}

fn Choice.least_avoided(self, avoided: [Int]) -> Choice {
  claim result.option_count() <= @option_count()
  claim if self is :unsettled(_) { result is :unsettled(_) } else { result == self }
  claim every slot: Size {
    if result.offers(slot) { @offers(slot) }
  }

  :unsettled(options) = self else return self
  least = options.map(slot => avoided[slot]).min()
  :unsettled(options.filter(slot => avoided[slot] == least))
}
