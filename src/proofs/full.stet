// Shows that the search and the replies both take a section as full just when the call does.
part of request

// Whether the full sections among `items` are those with these names.
spec fn Request.are_full_as_named(self, items: [Item], full: [SectionName]) -> Bool {
  opaque
  every name in full { @call.full.has(name) } and every index, each in @problem.full {
    items.has(:full(index)) == full.has(name_of(@problem.courses, each))
  }
}

proof fn full_sections_have_distinct_names(request: Request) {
  claim every i, a in request.problem.full {
    every j, b in request.problem.full {
      i == j or name_of(request.problem.courses, a) != name_of(request.problem.courses, b)
    }
  }
}

spec fn is_among(names: [SectionName], code: Str, class: Str, id: Text) -> Bool {
  any name in names {
    name.course == code and name.class == class and name.section == id
  }
}

// It's about the class at `position` in the course at `index`.
proof fn full_as_named(
  request: Request,
  items: [Item],
  full: [SectionName],
  index: Int,
  position: Int,
  id: Text,
) {
  require request.are_full_as_named(items, full), 0 <= index < request.problem.courses.size
  require 0 <= position < request.problem.courses[index].classes.size
  claim index < request.problem.first_classes.size

  spec course = request.problem.courses[index]
  spec class = request.problem.first_classes[index] + position
  claim request.problem.is_full(items, class, id)
    == is_among(full, course.code, course.classes[position].name, id)
}

proof fn seat_is_full(
  request: Request,
  items: [Item],
  full: [SectionName],
  seat: Seat,
  class: Int,
) {
  require request.are_full_as_named(items, full),
    seat.is_in(request.listed),
    request.is_in_class(seat, class)
  claim request.problem.is_full(items, class, seat.section.id) == seat.is_full(full)
}
