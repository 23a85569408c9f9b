import ./samples { crowded, hourly, term, wanting_all }

test "the timetables and their order don't depend on where the stream is paused" {
  wanted = wanting_all(term(["A", "B", "C"].map(code => hourly(code, :mon, [9, 10, 11, 12]))))
  var unpaused = Stream(wanted)
  whole = unpaused.next_page(100, 1 << 40)
  expect whole.timetables.size == 24 and whole.status == :done

  count = each(1, 5, 24)
  work = each(1, 500, 3000, 1 << 40)
  var paused = Stream(wanted), found = List<Picks>()
  loop {
    page = paused.next_page(count, work)
    found.append(page.timetables)
    match page.status {
      :more => expect page.timetables.size == count
      :searching => expect page.timetables.size < count
      :done => break
      :narrowing(_) | :conflict(_) => panic("these courses fit")
    }
  }

  expect found == whole.timetables
}

test "an explanation that's paused gives a list that only shrinks" {
  wanted = wanting_all(term(crowded(3) + [hourly("A", :mon, [9]), hourly("B", :tue, [9])]))
  var paused = Stream(wanted), sizes = List<Int>()
  loop {
    match paused.next_page(1, 1).status {
      :searching => expect sizes.is_empty()
      :narrowing(items) => sizes.push(items.size)
      :conflict(items) => {
        expect items == [:course(0), :course(1), :course(2)]
        break
      }
      :more | :done => panic("these courses don't fit")
    }
  }

  sizes.dedup()
  expect sizes == [5, 4, 3]
}

test "a search that has started again gives each timetable once, wherever it's paused" {
  // ART's first section leaves the other six courses five hours.
  six = List.filled_by(6, i => hourly("C{i}", :mon, [9, 10, 11, 12, 13, 14]))
  var stream = Stream(wanting_all(term([hourly("ART", :mon, [9, 19])] + six)))
  var unpaused = copy stream
  whole = unpaused.next_page(1000, 1 << 40)
  expect whole.status == :done and whole.timetables.size == 720
  expect Set.of(whole.timetables).size == 720

  // Going through the 120 ways to fill those five hours would have met that many dead ends.
  expect unpaused.search.dead_end_count < 120

  count = each(1, 100)
  work = each(1, 3000)
  var found = List<Picks>()
  while found.size < 720 { found.append(stream.next_page(count, work).timetables) }
  expect found == whole.timetables
}
