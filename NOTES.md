# Notes

## Open questions
- **How soon does a student with too few free hours need an explanation?** The search finds that out by trying each arrangement. Four courses with 12 one-hour classes that can each go in any of 11 free hours take about 3,000 calls, or 13 s, and each further class takes some 12 times as long. Counting classes against hours would answer such a call at once, but no method is quick on every call.
- **Are sections at identical times on different campuses one group?** Here they aren't, since the walks to them differ. Two timetables can therefore differ only in where a class meets.
- **How small is "a small group" of courses?** Here no item in it can be spared, as the spec's last sentence asks. Another, shorter group may exist.
- **Does an unavailable hour need a walk before or after it?** Here it has no campus, so it doesn't, and a walk between two classes may fall in it.
- **May a student go by way of a third campus, if that's quicker than the listed walk?** Here they may not. With walks of 10 minutes from A to B and from B to C, but 60 from A to C, classes at A and C that are 40 minutes apart conflict, even with a short one at B between them.
- **Do weeks run from Monday to Sunday, with no break between them?** Here they do, so a walk late on the Sunday of week 6 runs into the Monday of week 7. It only matters for a walk that crosses that midnight.
- **Should a blank line close the connection?** Here it does, like any line that isn't a call, and that ends all of the portal's searches. It could be skipped instead.
- **Who may call?** The spec names no sign-in, so anyone who can reach the port may, and can open searches until everyone else gets `busy`.

## Rules that must always hold
1. My timetable has every class of every course that I asked for, exactly once, and nothing else.
2. I'm never due in two places at once in any teaching week, I always have time to walk between campuses, and no class falls in my unavailable hours.
3. I'm only offered a lab together with a lecture that it's permitted with.
4. I never see the same timetable twice in a stream, and when it ends I've seen them all.
5. If I'm told that some courses and restrictions conflict, they really do. Once the explanation is finished, dropping any one of them makes the rest of them fit.
6. Another student's hard search or bad request doesn't stall or spoil mine.
7. The meetings that I'm shown are those of the sections that I'm offered.
8. If I keep asking for more, my search ends.

## Other rules
- A class may start in the minute that another on its campus ends. Between campuses, a gap that equals the walk is enough.
- A walk takes as long in either direction. It applies between any two meetings, even with midnight or a third meeting between them.
- Times run from 00:00 to 24:00 and weeks from 1 to 53. No period crosses midnight, so an unavailable night is two periods.
- A course that a call lists twice is taken once. Codes and names have to match exactly, including their case.
- Timetables aren't ranked, but the same call always gives them in the same order.
- A conflict is one reason why nothing fits. With one of its items dropped, the whole call may still have another.
- A section may have no meetings, and then clashes with nothing. A lecture section that no lab is permitted with is never offered.
- The catalog is read once, at the start. It's refused if it has over 64 campuses, a walk of over 24 hours, an unknown field, a repeated or unknown name, a course with no classes, a class with no sections, a lab that's permitted with no lecture, or a section whose own meetings clash.
- A call has at most 64 KiB, and an id or a restriction's name at most 128 bytes. An unknown field is a `bad_call`.
- A line of up to 64 KiB that doesn't begin with `{` gets `not_json`, and closes the connection. No other bad call does. An error has no `id` if the line was too long, or none could be read.
- `start` gets `busy` if its connection has 2,000 searches, if they could together need over 256 MiB, or if the server is short of memory. Open searches carry on.
- Closing a search that isn't open succeeds. An id can be used again once its search has ended.
- A connection is closed after 30 minutes of silence, or 60 seconds of it in the middle of a call.
- A portal can send up to 4 MiB of calls before it reads their replies, or less if memory is short. If it leaves a reply waiting for 60 seconds, its connection is closed.
