import ./samples { course, crowded, hourly, run_to_end, section, term, unavailable, wanting_all }

fn explain(wanted: Frozen<Problem>) -> List<Item> {
  var explanation = Explanation(run_to_end(wanted).search)
  while not explanation.is_finished() { explanation.step() }
  copy explanation.conflict()
}

test "three courses can conflict although any two of them fit" {
  listed = term([hourly("ART", :mon, [9, 10])] + crowded(3))
  expect explain(wanting_all(listed)) == [:course(1), :course(2), :course(3)]
}

test "it names just the restrictions that matter" {
  listed = term([hourly("ART", :mon, [9, 10]), hourly("BIO", :tue, [9, 10])])
  restrictions = [
    unavailable("gym", :tue, "09:00", "10:00"),
    unavailable("bus", :mon, "09:00", "10:00"),
    unavailable("job", :tue, "10:00", "11:00"),
  ]

  expect explain(wanting_all(listed, restrictions))
    == [:course(1), :restriction(0), :restriction(2)]
}

test "a course can conflict with itself" {
  hour = ["mon 09:00 10:00 north"]
  broken = course("BIO", [[section("L", hour)], [section("A", hour)]])
  expect explain(wanting_all(term([hourly("ART", :mon, [9]), broken]))) == [:course(1)]
}

test "a plain clash is found without solving a hard one beside it" {
  pair = [hourly("ART", :mon, [9]), hourly("BIO", :mon, [9])]
  expect explain(wanting_all(term(pair + crowded(18)))) == [:course(0), :course(1)]
  expect explain(wanting_all(term(crowded(18) + pair))) == [:course(18), :course(19)]
}
