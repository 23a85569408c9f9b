import ./samples { hourly, term, wanting_all }

test "the timetables and their order don't depend on where the stream is paused" {
  wanted = wanting_all(term(["A", "B", "C"].map(code => hourly(code, "mon", [9, 10, 11, 12]))))
  var unpaused = Stream(wanted)
  whole = unpaused.next_page(100, 1 << 40)
  expect whole.timetables.size == 24 and whole.status == :done

  count = each(1, 5, 24)
  work = each(1, 500, 1 << 40)
  var paused = Stream(wanted), found = List<Picks>()
  loop {
    page = paused.next_page(count, work)
    found.append(page.timetables)
    match page.status {
      :more => expect page.timetables.size == count
      :searching => expect page.timetables.size < count
      :done => break
    }
  }

  expect found == whole.timetables
}
