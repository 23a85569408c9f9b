# Notes

## Open questions
None.

## Rules that must always hold
1. My timetable has every class of every course that I asked for, exactly once, and nothing else.
2. I'm never due in two places at once in any teaching week, I always have time to walk between campuses, and no class falls in my unavailable hours.
3. I'm only offered a lab together with a lecture that it's permitted with.
4. I never see the same timetable twice in a stream, and when it ends I've seen every one that I could enroll in without the sections that my call says are full.
5. If I'm told that some courses, restrictions and full sections conflict, those alone really do, with every other section open. Once the explanation is finished, dropping any one of them makes the rest of them fit.
6. Another student's hard search, ranked search or bad request doesn't stall or spoil mine.
7. The meetings that I'm shown are those of the sections that I'm offered.
8. If I keep asking for more, my search ends.
9. No timetable later in my stream is better than an earlier one, by my goals in my order, and each score that I'm shown is that timetable's true score.
10. Preferences change only the order: they never cost me a timetable, repeat one or cause a conflict.
11. A preview obeys every rule for a timetable, and is never worse than the preview before.
12. I'm never offered a section that my call says is full.
13. Another student's list of full sections never changes my answers.

## Other rules
- A class may start in the minute that another on its campus ends. Between campuses, a gap that equals the walk is enough.
- A walk takes as long in either direction. It applies between any two meetings, even with midnight or a third meeting between them.
- A student takes the listed walk, even if going by a third campus would be quicker.
- Unavailable hours have no campus, so they need no walk before or after them, and a walk between two classes may fall in them.
- Weeks run from Monday to Sunday with no break, so a walk late on the Sunday of week 6 runs into the Monday of week 7.
- Sections at identical times on different campuses aren't one group, so two timetables can differ only in where a class meets.
- Times run from 00:00 to 24:00 and weeks from 1 to 53. No period crosses midnight, so an unavailable night is two periods.
- A course that a call lists twice is taken once. Codes and names have to match exactly, including their case.
- The same call always gives its timetables in the same order, whatever its counts. They're ranked only if it has goals.
- A score covers the whole term, and each date by itself. So a night is no gap, and a change of campus overnight isn't one of the `walks`. Sections that are grouped count once.
- `avoided` counts only minutes of class, and a minute in several `avoid` periods counts once.
- A ranked search sends no timetable until it has seen them all. A `searching` reply has a preview only if neither it nor an earlier reply has a timetable.
- If `avoided` is the first goal, a preview is first sought among each class's least avoided sections. If that's hard, the search's first page or explanation comes up to four calls later.
- A ranked search sets aside all the memory that it can need at `start`, and is never refused or ended for lack of it later.
- A conflict is one reason why nothing fits. None of its items can be spared, but a shorter one may exist, and with one of its items dropped, the whole call may still have another.
- A student with too few free hours may wait long for an explanation, since the search tries each arrangement. Four courses with 12 one-hour classes that can each go in any of 11 free hours take about 3,000 calls, or 13 s, and each further class takes some 12 times as long.
- A section may have no meetings, and then clashes with nothing. A lecture section that no lab is permitted with is never offered.
- The catalog is read once, at the start. It's refused if it has over 64 campuses, a walk of over 24 hours, an unknown field, a repeated or unknown name, a course with no classes, a class with no sections, a lab that's permitted with no lecture, or a section whose own meetings clash.
- A call has at most 64 KiB, and an id or a restriction's name at most 128 bytes. An unknown field is a `bad_call`.
- So is an unknown or repeated goal, a bad `avoid` period or over 64 of them, and `avoid` periods without the goal `avoided`. On `start`, an empty `prefer` or `avoid` is the same as none.
- `prefer`, `avoid` and `full` are a `bad_call` on `more` and `close`, even when they're empty.
- A lab isn't offered if each lecture that it's permitted with is full, and nor is a lecture if all of its labs in some class are.
- Each entry of `full` has to be in the catalog, even if the call doesn't want its course. The message names the first that isn't. An unknown course in `courses` is reported before that, as `unknown_course`.
- A `narrowing` can list a full section after its course has been dropped from the list, but never one of a course that the call doesn't want.
- A line of up to 64 KiB that doesn't begin with `{`, even a blank one, gets `not_json`, and closes the connection with all its searches. No other bad call does. An error has no `id` if the line was too long, or none could be read.
- Anyone who can reach the port may call, and can open searches until everyone else gets `busy`.
- `start` gets `busy` if its connection has 2,000 searches, if they could together need over 256 MiB, or if the server is short of memory. Open searches carry on.
- Closing a search that isn't open succeeds. An id can be used again once its search has ended.
- A connection is closed after 30 minutes of silence, or 60 seconds of it in the middle of a call.
- A portal can send up to 4 MiB of calls before it reads their replies, or less if memory is short. If it leaves a reply waiting for 60 seconds, its connection is closed.
