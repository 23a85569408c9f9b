# Reviews

## 2027-01-09, at 8fbaa1d (full sections)

### Bug: a student whose courses easily fit can wait over five minutes for a first timetable
**Input.** Five courses each have a lecture, a lab and a tutorial, with a section in every hour from 09:00 to 17:00 on weekdays. ART has a Monday morning section and a Monday evening one. This prints the catalog:

    import json
    def section(id, day, hour):
        return dict(id=id, meetings=[dict(day=day, start=f"{hour:02}:00", end=f"{hour:02}:50", campus="north")])
    hourly = [section(f"{day}{hour}", day, hour) for day in ["mon", "tue", "wed", "thu", "fri"] for hour in range(9, 17)]
    courses = [dict(code=f"C{i}", classes=[dict(name=name, sections=hourly) for name in ["lecture", "lab", "tutorial"]]) for i in range(1, 6)]
    courses.append(dict(code="ART", classes=[dict(name="lecture", sections=[section("DAY", "mon", 9), section("EVE", "mon", 19)])]))
    print(json.dumps(dict(weeks="1-12", campuses=["north"], courses=courses)))

A student who works in the afternoons wants all six. Send this, and then `{"call":"more","id":"a","count":1}` after each `searching`:

    {"call":"start","id":"a","courses":["C1","C2","C3","C4","C5","ART"],"unavailable":[{"name":"job","days":["mon","tue","wed","thu","fri"],"start":"12:00","end":"18:00"}],"count":1}

**Right answer.** A timetable, within a few calls: ART in the evening, and the other 15 classes in the 15 morning hours, in any order. There are over a trillion. The server itself gives one in its first reply, in under a millisecond, if the call adds `"full":[{"course":"ART","class":"lecture","section":"DAY"}]`, or if the catalog lists EVE before DAY.

**What it did.** It answered `searching` with no timetable to 77,400 calls, for five minutes, until I stopped. With `"prefer":["days"]` there was no preview in the 30 s that I waited. Without C1, and with Friday morning unavailable too, the first timetable took 3,176 calls, or 13 s. README.md warns of long searches, but in each of its examples nothing fits. A portal that gives up, as README.md advises, shows nothing to a student who could enroll.

It doesn't need so regular a catalog. I drew courses with 3 to 6 twice-weekly lectures, some in the evening, and 20 to 40 labs and tutorials at random daytime hours. Of some 4,200 students with 5 to 7 courses and a job whose courses did fit, 64 had no timetable after 2 s. I followed 16 of those, nearly all with seven courses: eight took over 12 s, and the slowest 77 s. Most had no full sections.

### For the owner to decide
README.md or NOTES.md gives each of these. I saw each, and each could hurt a user.
- **A conflict doesn't mention full sections.** On the sample catalog, CS101 with lecture L2 full and a `job` on Monday 09:00-12:00 gets a conflict of CS101 and `job`. The student may give up the shift, when a seat in L2 would do. And ART110 and MATH120, with that job and MATH120's only section full, get ART110 and `job`, so giving up the shift still leaves no timetable.
- **Full sections can cut a connection to a third of its 2,000 searches.** With five courses of 6 lectures, 100 labs and 100 tutorials, and one section of each class full, `busy` came after 702 searches, or 633 ranked. With 40 labs and tutorials it came after 1,210, or 1,028. Without `full`, each held 2,000. An abandoned search keeps its place for 30 minutes.
- **Too few free hours can leave a student with no explanation.** In catalogs like the random one above, 0.5% to 1.2% of calls had no timetable and no finished explanation after 2 s, when I stopped.
- **One blank line ends every search on its connection.** So does a byte order mark before a call.

### What else I tried, and found right
- About 170,000 random calls through the built server, against a new model that tries every section. They mixed full sections, goals, restrictions, grouped sections, permitted labs, odd weeks and walks past midnight, in streams of up to 8,263 timetables. Every enrollment, score, order and conflict agreed.
- About 1.5 million first replies in three university-like catalogs, with up to half of the sections full. Each had its timetable or conflict within nine calls. So did a small conflict hidden among 15 other courses, and a course whose open labs and tutorials share no lecture.
- Some 70 odd calls: nulls, repeated keys, bad UTF-8, deep nesting, 256 and 257 full sections, `full` on `more` and `close`, and lines at the size limit. Also 100,000 calls sent before reading any reply.
- Eight connections at once with the same ids, which got the replies that one got alone. Another connection's id. Pages of 20 courses with full sections from a server short of memory. Catalogs that were cut short, doubled or had a repeated key.

I didn't wait for the 30-minute and 60-second timeouts.

## 2027-01-09, at 797d970 (a second look)
The code hasn't changed since the review above, so its bug is still open.

### Bug: a clash among three courses can go unexplained for over five minutes, depending on their place in the call
**Input.** C1 to C5 are as above. ART and BIO each have one evening section, and each of MATH's three sections clashes with one of those. This prints the catalog:

    import json
    def section(id, *times):
        return dict(id=id, meetings=[dict(day=day, start=f"{hour:02}:00", end=f"{hour:02}:50", campus="north") for day, hour in times])
    def course(code, names, *sections):
        return dict(code=code, classes=[dict(name=name, sections=sections) for name in names])
    hourly = [section(f"{day}{hour}", (day, hour)) for day in ["mon", "tue", "wed", "thu", "fri"] for hour in range(9, 17)]
    courses = [course(f"C{i}", ["lecture", "lab", "tutorial"], *hourly) for i in range(1, 6)]
    courses.append(course("ART", ["lecture"], section("A", ("wed", 19))))
    courses.append(course("BIO", ["lecture"], section("A", ("tue", 19))))
    courses.append(course("MATH", ["lecture"], section("A", ("mon", 9), ("wed", 19)), section("B", ("mon", 19), ("wed", 19)), section("C", ("tue", 19))))
    print(json.dumps(dict(weeks="1-12", campuses=["north"], courses=courses)))

Send this, and then `{"call":"more","id":"a"}` after each `narrowing`:

    {"call":"start","id":"a","courses":["ART","BIO","MATH","C1","C2","C3","C4","C5"],"unavailable":[{"name":"job","days":["mon","tue","wed","thu","fri"],"start":"12:00","end":"18:00"}]}

**Right answer.** A `conflict` of ART, BIO and MATH, within a few calls, since SPEC.md says that the server "narrows the trouble to a few conflicting courses". Without any one of the three, the whole call fits, so the student isn't short of free hours, which is the slow case that NOTES.md gives. The server itself sends that conflict in its first reply, in under a millisecond, if the call lists those three courses last, or leaves out the job.

**What it did.** Its first reply, after 5 ms, was `narrowing` with all eight courses and the job. It sent that same list to 83,000 calls, for five minutes, until I stopped. So the student learns only that nothing fits.

Try a fix on this variant too, in which the student is also short of hours: ART meets only on Monday at 09:00, BIO only on Tuesday at 09:00, and MATH has a section at each of those times. It did the same for five minutes, and was also explained at once with the three courses last.

This seems rarer than the bug above. Among 750,000 random calls from working students with 5 to 9 courses, I found 13 that were still `narrowing` after 0.1 s, though another order of their courses quickly got a conflict of three or four. In their own order they all finished within a second, but named six to eight courses.

### For the owner to decide
README.md or NOTES.md gives or implies each of these. I saw each, and each could hurt a user.
- **A preview can stay the worst possible.** In the catalog above, ask for C1 to C5 with `"prefer":["avoided"]` and `"avoid":[{"days":["mon"],"start":"00:00","end":"24:00"}]`. The preview has a class in all eight of Monday's hours (4,800 minutes), and didn't improve in five minutes, or 97,000 calls. With Monday `unavailable` instead, a timetable with no Monday class comes in a millisecond.
- **Ordinary ranked students may get only previews, and slow their connection down for the rest.** I drew courses with 2 to 6 lectures, most of them with 10 to 30 labs, or tutorials, or both. Of 60 five-course students who preferred `days` and `gaps`, half had no first page after 3 s with the server to themselves. With 500 on one connection, each asking again after `searching`, 438 had none after two minutes. A one-course call sent behind each round of theirs waited 1.3 s, though rule 6 says that another student's ranked search doesn't stall mine.

### What else I tried, and found right
- The timeouts, in real time. A search could be continued after 29:40, and was gone after 30:20, when its id and its place were free again. Refused calls didn't keep it alive. A silent connection closed at 30 minutes, and one with half a call at 60 s. Replies left unread for 50 s all came, and at 75 s the connection had closed. A slow sender and a slow reader lost nothing.
- SIGTERM, SIGINT and SIGKILL with 5,000 calls waiting, and a restart on the same port. The last reply was whole each time, and the old search was then `unknown_search`.
- A half-closed connection, CRLF, a call sent a byte at a time, two calls on one line, a 50 MB line, an HTTP request, and a reply sent back as a call. The replies to 10,000 calls before a blank line all came. A last call with no newline gets no reply.
- With 100 MB of memory, 150 connections in turn each sent 1,000 `start`s and were closed or reset. None got `busy`, and memory stayed at 16 MB. Then 500 connected at once: those over the limit got `busy`, and an earlier search carried on.
- Catalogs read through a link or a pipe, overwritten while in use, or with a byte order mark. One of 640,000 sections loaded in under a second. Online courses with 300 lectures and 600 labs, none with meetings, were grouped rightly in the one that I checked.
- 3.4 million calls from working students with 5 to 8 courses, on up to three campuses. Each had a timetable or a finished conflict within a second. I only timed those.
