// The lectures that each slot can still be paired with, when some of a problem's sections are full.
//
// A search shares its classes with the catalog, and keeps just what's different for it here.
// memory.stet counts that.
import bitset { BitSet }
import ./catalog { Slot }
import ./problem { Item, Problem }

pub type Pairings {
  with_full: Map<(Size, Size), BitSet>,  // for each slot with a full section, by class and position
}

// A section is only full if it's among `items`.
pub fn Pairings.of(problem: Problem, items: [Item]) -> Pairings {
  claim result.are_for(problem, items)

  full = problem.full_ids(items)
  var with_full = Map<(Size, Size), BitSet>()
  for class, required in problem.classes {
    invariant are_done_before(with_full, problem, items, class, 0)

    if full[class].is_empty() { continue }

    for index, slot in required.class.slots {
      invariant are_done_before(with_full, problem, items, class, index)

      if slot.sections.any(section => full[class].has(section.id)) {
        with_full[(class, index)] = lectures_left(slot, full[class])
      }
    }
  }

  Pairings { with_full }
}

// Whether it has each slot with a full section that comes before this one, and no later slot.
spec fn are_done_before(
  with_full: Map<(Size, Size), BitSet>,
  problem: Problem,
  items: [Item],
  next_class: Int,
  next_slot: Int,
) -> Bool {
  every class, required in problem.classes {
    every index, slot in required.class.slots {
      is_done = class < next_class or (class == next_class and index < next_slot)
      if with_full.get((class, index)) is some(lectures) {
        is_done and every lecture: Size {
          lectures.has(lecture) == problem.goes_with(items, class, index, lecture)
        }
      } else {
        not is_done
          or every section in slot.sections { not problem.is_full(items, class, section.id) }
      }
    }
  }
}

fn lectures_left(slot: Slot, full: Set<Text>) -> BitSet {
  claim every lecture: Size {
    result.has(lecture)
      == any section in slot.sections { section.lectures.has(lecture) and not full.has(section.id) }
  }

  var lectures = BitSet()
  for section in slot.sections {
    if not full.has(section.id) { lectures.add_all(section.lectures) }
  }

  lectures
}

// Returns the lecture sections that go with one of this slot's sections that isn't full.
pub fn Pairings.lectures(self, problem: Problem, class: Size, slot: Size) -> read BitSet {
  claim every lecture: Size {
    result.has(lecture) == @goes_with(problem, class, slot, lecture)
  }

  whole = problem.slots(class)[slot]
  @with_full.get((class, slot)) else whole.lectures
}

pub spec fn Pairings.goes_with(
  self,
  problem: Problem,
  class: Int,
  slot: Int,
  lecture: Size,
) -> Bool {
  opaque
  if not problem.has_slot(class, slot) { return false }
  if @with_full.get((class, slot)) is some(lectures) {
    lectures.has(lecture)
  } else {
    problem.classes[class].class.slots[slot].lectures.has(lecture)
  }
}

pub spec fn Pairings.are_for(self, problem: Problem, items: [Item]) -> Bool {
  every class: Size {
    every slot: Size {
      every lecture: Size {
        @goes_with(problem, class, slot, lecture) == problem.goes_with(items, class, slot, lecture)
      }
    }
  }
}
