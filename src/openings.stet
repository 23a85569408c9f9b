// The lectures that each slot still goes with, when some of a problem's sections are full.
//
// A search shares its classes with the catalog, and keeps just what's different for it here.
import bitset { BitSet }
import ./catalog { Slot }
import ./problem { Item, Problem }

pub type Openings {
  thinned: Map<(Size, Size), BitSet>,  // for each slot with a full section, by class and position
}

// A section is only full if it's among `items`.
pub fn Openings.of(problem: Problem, items: [Item]) -> Openings {
  claim result.are_for(problem, items)

  var thinned = Map<(Size, Size), BitSet>()
  for class, required in problem.classes {
    invariant are_thinned(thinned, problem, items, class, 0)

    ids = problem.full_ids(items, class)
    if ids.is_empty() { continue }

    for index, slot in required.class.slots {
      invariant are_thinned(thinned, problem, items, class, index)

      if slot.sections.any(section => ids.has(section.id)) {
        thinned[(class, index)] = open_lectures(slot, ids)
      }
    }
  }

  Openings { thinned }
}

// Whether it has each slot with a full section that comes before this one, and no later slot.
spec fn are_thinned(
  thinned: Map<(Size, Size), BitSet>,
  problem: Problem,
  items: [Item],
  next_class: Int,
  next_slot: Int,
) -> Bool {
  every class, required in problem.classes {
    every index, slot in required.class.slots {
      is_done = class < next_class or (class == next_class and index < next_slot)
      if thinned.get((class, index)) is some(lectures) {
        is_done and every lecture: Size {
          lectures.has(lecture) == problem.goes_with(items, class, index, lecture)
        }
      } else {
        not is_done
          or every section in slot.sections { not problem.is_full(items, class, section.id) }
      }
    }
  }
}

fn open_lectures(slot: Slot, full_ids: Set<Text>) -> BitSet {
  claim every lecture: Size {
    result.has(lecture) == any section in slot.sections {
      section.lectures.has(lecture) and not full_ids.has(section.id)
    }
  }

  var lectures = BitSet()
  for section in slot.sections {
    if not full_ids.has(section.id) { lectures.add_all(section.lectures) }
  }

  lectures
}

// Returns the lecture sections that some open section of this slot goes with.
pub fn Openings.lectures(self, problem: Problem, class: Size, slot: Size) -> read BitSet {
  claim every lecture: Size {
    result.has(lecture) == @goes_with(problem, class, slot, lecture)
  }

  whole = problem.slots(class)[slot]
  @thinned.get((class, slot)) else whole.lectures
}

pub spec fn Openings.goes_with(
  self,
  problem: Problem,
  class: Int,
  slot: Int,
  lecture: Size,
) -> Bool {
  opaque
  if not problem.has_slot(class, slot) { return false }
  if @thinned.get((class, slot)) is some(lectures) {
    lectures.has(lecture)
  } else {
    problem.classes[class].class.slots[slot].lectures.has(lecture)
  }
}

pub spec fn Openings.are_for(self, problem: Problem, items: [Item]) -> Bool {
  every class: Size {
    every slot: Size {
      every lecture: Size {
        @goes_with(problem, class, slot, lecture) == problem.goes_with(items, class, slot, lecture)
      }
    }
  }
}

// What looking for one section among the full ones takes, in the units of `Search.step_cost`.
const cost_per_section = 10

// Estimates the work of `Openings.of` from above.
pub fn cost(problem: Problem, items: [Item]) -> Size {
  cost_per_section * problem.classes.sum(required => {
    has_full = items.any(item => item is :full(at) and problem.full[at].course == required.course)
    if has_full { required.class.slots.sum(slot => slot.sections.size) } else { 0 }
  })
}

// What an entry takes besides its lectures, with the map's spare room.
const bytes_per_entry = 96

// Estimates from above the memory that they hold. Each full section thins one slot.
pub fn max_bytes(problem: Problem) -> Size {
  problem.full.sum(full => {
    lectures = problem.courses[full.course].classes[0].slots.sum(slot => slot.sections.size)
    bytes_per_entry + lectures / 4
  })
}
