// A connection with no network, for tests that make many calls, and ways to read its replies.
import json
import ./catalog { Catalog }
import ./listing { Listing }
import ./model { Full }
import ./protocol { Conflict, Page, Reply }
import ./session { Session }
import ./timetable { Timetable }

pub data Portal { offered: Catalog, session: Session }

pub fn Portal.new(listed: Listing, take session: Session = Session()) -> Portal {
  Portal { offered: Catalog.of(listed), session }
}

// A call and its reply both go through their JSON.
pub fn Portal.send(edit self, line: Str) -> Reply { json.decode<Reply>(@reply_line(line)) }

pub fn Portal.reply_line(edit self, line: Str) -> Text {
  reply = @session.answer(@offered, protocol.parse_call(line), Clock.monotonic()) catch refusal {
    Reply.error(refusal)
  }

  reply.line()
}

pub fn page_in(reply: Reply) -> Page? {
  if reply is :more(page) | :searching(page) | :done(page) { page } else { none }
}

// Returns the reply's first timetable, or else its preview.
pub fn first_shown(reply: Reply) -> Timetable? {
  page = try page_in(reply)
  page.timetables.first() else (try page.preview).timetable
}

// Returns the name of each of a conflict's items. A full section's is its id.
pub fn names_in(conflict: Conflict) -> List<Text> {
  conflict.courses + conflict.unavailable + full_in(conflict).map(name => copy name.section)
}

pub fn full_in(conflict: Conflict) -> List<Full> {
  (conflict.full else []).map(name => {
    Full { course: name.course, class: name.class, section: name.section }
  })
}
