# Notes

## Open questions
None.

## Rules that must always hold
1. My timetable has every class of every course that I asked for, exactly once, and nothing else.
2. I'm never due in two places at once in any teaching week, I always have time to walk between campuses, and no class falls in my unavailable hours.
3. I'm only offered a lab together with a lecture that it's permitted with.
4. I never see the same timetable twice in a stream, and when it ends I've seen every one that I could enroll in. My preferences change only their order.
5. If I'm told that some courses, restrictions and full sections conflict, those alone really do, even with a seat in every other section. Once the explanation is finished, dropping any one of them makes the rest of them fit.
6. Another student's hard search, ranked search, bad request or list of full sections never stalls my search or changes my answers.
7. The meetings that I'm shown are those of the sections that I'm offered.
8. If I keep asking for more, my search ends.
9. No timetable later in my stream is better than an earlier one, by my goals in my order, and each score that I'm shown is that timetable's true score.
10. A preview obeys every rule for a timetable, and is never worse than the preview before.
11. I'm never offered a section that my call says is full.

## Other rules

### Clashes
- A class may start in the minute that another on its campus ends. Between campuses, a gap that equals the walk is enough.
- A student takes the listed walk, even if going by a third campus would be quicker. It takes as long in either direction, and applies between any two meetings, even with midnight or a third meeting between them.
- Unavailable hours have no campus, so they need no walk before or after them, and a walk between two classes may fall in them.
- Weeks run from Monday to Sunday with no break, so a walk late on the Sunday of week 6 runs into the Monday of week 7.
- Times run from 00:00 to 24:00 and weeks from 1 to 53. No period crosses midnight, so an unavailable night is two periods.
- A section may have no meetings, and then clashes with nothing.

### Answers
- Sections at identical times on different campuses aren't one group, so two timetables can differ only in where a class meets.
- A score takes each date by itself. So a night is no gap, and a change of campus overnight isn't one of the `walks`. Sections that are grouped count once, and so does a minute in several `avoid` periods.
- If `avoided` is the first goal, the search for a good preview can put off the first page or the explanation by up to four calls.
- A conflict needn't be the shortest that the call has.
- A `narrowing` can list a full section after its course has been dropped from the list, but never one of a course that the call doesn't want.

### Calls
- A course that a call lists twice is taken once. Codes and names have to match exactly, including their case.
- A call has at most 64 KiB, and an id or a restriction's name at most 128 bytes.
- An unknown field is a `bad_call`. So are `prefer`, `avoid` and `full` on `more` and `close`, even when they're empty. On `start`, an empty one is the same as none.
- An unknown course in `courses` is reported before a mistake in `full`, whose message names the first entry that the catalog doesn't have.
- Spaces around a call are ignored, and its line may end with a carriage return and a newline. A line that's too long is a `bad_call`, whatever it begins with. An error has no `id` if the line was too long, or none could be read.
- Closing a search that isn't open succeeds. An id can be used again once its search has ended.

### The server
- The catalog is read once, at the start. It's refused if it has over 64 campuses, a walk of over 24 hours, an unknown field, a repeated or unknown name, a course with no classes, a class with no sections, a lab that's permitted with no lecture, or a section whose own meetings clash.
- A connection is closed after 30 minutes of silence, or 60 seconds of it in the middle of a call.
- A portal can send up to 4 MiB of calls before it reads their replies, or less if memory is short. If it leaves a reply waiting for 60 seconds, its connection is closed.
