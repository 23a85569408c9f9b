#!/usr/bin/env python3
"""Runs the built server on a university-sized catalog, and on the largest calls that it allows."""
import contextlib, json, os, random, socket, subprocess, time

PROGRAM, PORT = os.environ["PROGRAM"], int(os.environ["PORT"])
COMMAND = [PROGRAM, "--listen", f"127.0.0.1:{PORT}", "--catalog", "catalog.json"]
DAYS = ["mon", "tue", "wed", "thu", "fri"]
WEEK = DAYS + ["sat", "sun"]
WEEKS = {"1-12": set(range(1, 13)), "1,3,5,7,9,11": set(range(1, 13, 2)), "2,4,6,8,10,12": set(range(2, 13, 2))}
WALK = 20
GOALS = ["days", "gaps", "walks", "avoided"]
rng = random.Random(1)


def clock(minutes):
    return f"{minutes // 60:02}:{minutes % 60:02}"


def minutes(text):
    return int(text[:2]) * 60 + int(text[3:])


def meeting(day, start, length, campus="north", weeks="1-12"):
    return dict(day=day, start=clock(start), end=clock(start + length), campus=campus, weeks=weeks)


def usual_course(code):
    campus = rng.choice(["north", "city"])

    def section(id, days, length, weeks):
        start = rng.randrange(8, 18) * 60
        return dict(id=id, meetings=[meeting(day, start, length, campus, weeks) for day in rng.sample(DAYS, days)])

    lectures = [section(f"L{i}", 2, 50, "1-12") for i in range(rng.randint(1, 4))]
    labs = [section(f"B{i}", 1, 110, rng.choice(list(WEEKS))) for i in range(rng.randint(2, 30))]
    tutorials = [section(f"T{i}", 1, 50, "1-12") for i in range(rng.randint(2, 30))]
    for lab in labs:
        lab["lectures"] = [rng.choice(lectures)["id"]]
    return course(code, [lectures, labs, tutorials][:rng.randint(1, 3)])


def huge_course(code):
    def section(i):
        return dict(id=f"S{i}", meetings=[meeting(day, rng.randrange(280) * 5, 5) for day in rng.sample(DAYS, 3)])

    return course(code, [[section(i) for i in range(200)] for _ in range(6)])


def crowded_course(code):
    """20 of these compete for 19 hours, which no search can finish."""
    return course(code, [[dict(id=f"S{h}", meetings=[meeting("sun", h * 60, 60)]) for h in range(19)]])


def hourly_courses(name, count, days, hours):
    """Each has a 50-minute section at each of these hours, in weeks 1-4."""
    sections = [dict(id=f"{day}{hour}", meetings=[meeting(day, hour * 60, 50, weeks="1-4")]) for day in days for hour in hours]
    return [course(f"{name}{i}", [sections]) for i in range(count)]


def lab_course(code, lectures, labs):
    """Its labs and tutorials are spread over 40 hours, and share them if there are more."""
    def sections(count):
        hours = rng.sample([(day, hour) for day in DAYS for hour in range(9, 17)], 40)
        return [dict(id=f"S{i}", meetings=[meeting(day, hour * 60, 50)]) for i, (day, hour) in enumerate((hours * 3)[:count])]

    return course(code, [sections(lectures), sections(labs), sections(labs)])


def restless_courses():
    """These five have 100,000 timetables, whose classes meet at another time in each of 20 weeks."""
    def section(day, i):
        held = [meeting(day, i * 120 + week, 50, ["north", "city"][week % 2], f"{week}") for week in range(1, 21)]
        return dict(id=f"S{i}", meetings=held)

    return [course(f"RESTLESS{i}", [[section(day, i) for i in range(10)]]) for i, day in enumerate(DAYS)]


def spread_courses(count, sizes):
    """Each has a class for each size, with that many sections. No two classes ever clash."""
    def sections(place, size):
        return [dict(id=f"S{i}", meetings=[meeting(WEEK[place % 7], i, 1, weeks=f"{1 + place // 7}")]) for i in range(size)]

    return [course(f"SPREAD{i}", [sections(i * len(sizes) + k, size) for k, size in enumerate(sizes)]) for i in range(count)]


def lectures_and_labs(lectures):
    """Returns one course with these lectures, and three labs on Sunday."""
    return [course("WIDE", [lectures, [dict(id=f"S{i}", meetings=[meeting("sun", i, 1)]) for i in range(3)]])]


def course(code, classes):
    return dict(code=code, classes=[dict(name=f"class{i}", sections=each) for i, each in enumerate(classes)])


def section_names(courses):
    """Returns each of the courses' sections, as `full` names it."""
    return [dict(course=each["code"], **{"class": kind["name"]}, section=section["id"])
            for each in courses for kind in each["classes"] for section in kind["sections"]]


def last_sections(courses):
    """With these full, each of a search's classes has a full section."""
    return [section_names([dict(each, classes=[kind])])[-1] for each in courses for kind in each["classes"]]


def save_catalog(courses):
    with open("catalog.json", "w") as file:
        walks = [dict(between=["north", "city"], minutes=WALK)]
        json.dump(dict(weeks="1-12", campuses=["north", "city"], walks=walks, courses=courses), file)


class Portal:
    def __init__(self):
        self.socket = socket.create_connection(("127.0.0.1", PORT), timeout=120)
        self.lines = self.socket.makefile("rb")

    def send(self, calls):
        self.socket.sendall("".join(json.dumps(call) + "\n" for call in calls).encode())

    def call(self, call):
        self.send([call])
        line = self.lines.readline()
        assert line, "the server closed the connection"
        return json.loads(line)

    def ask(self, label, calls):
        """Sends all the calls before it reads any reply."""
        started = time.monotonic()
        self.send(calls)
        lines = [self.lines.readline() for _ in calls]
        print(f"{label}: {len(calls)} calls in {time.monotonic() - started:.3f} s")
        replies = [json.loads(line) for line in lines]
        assert [reply["id"] for reply in replies] == [call["id"] for call in calls]
        return replies


def check_stream(call, timetables):
    assert len({json.dumps([entry["meetings"] for entry in each]) for each in timetables}) == len(timetables)
    for timetable in timetables:
        assert [entry["course"] for entry in timetable] == call["courses"]
        held = []
        for entry in timetable:
            assert list(entry["meetings"]) == [each["name"] for each in COURSES[entry["course"]]["classes"]]
            assert entry["sections"]
            for name in call.get("full", []):
                if name["course"] == entry["course"]:
                    assert all(name["section"] not in group[name["class"]] for group in entry["sections"])
            held += [each for meetings in entry["meetings"].values() for each in meetings]
        for day in DAYS:
            today = sorted((each for each in held if each["day"] == day), key=lambda each: each["start"])
            for i, later in enumerate(today):
                for hours in call["unavailable"]:
                    assert day not in hours["days"] or later["end"] <= hours["start"] or hours["end"] <= later["start"]
                for earlier in today[:i]:
                    if WEEKS[earlier["weeks"]] & WEEKS[later["weeks"]]:
                        walk = WALK if earlier["campus"] != later["campus"] else 0
                        assert minutes(earlier["end"]) + walk <= minutes(later["start"])


def registration_day():
    portal = Portal()
    starts = []
    for student in range(2000):
        job = dict(name="job", days=rng.sample(DAYS, 2), start="15:00", end="20:00")
        courses = [each["code"] for each in rng.sample(USUAL, rng.randint(4, 7))]
        starts.append(dict(call="start", id=f"s{student}", courses=courses, unavailable=[job]))
    firsts = portal.ask("first pages", starts)
    assert {reply["status"] for reply in firsts} == {"more", "done", "conflict"}

    paused = [(start, first) for start, first in zip(starts, firsts) if first["status"] == "more"]
    seconds = portal.ask("second pages", [dict(call="more", id=start["id"]) for start, _ in paused])
    for (start, first), second in zip(paused, seconds):
        check_stream(start, first["timetables"] + second["timetables"])

    # Without any one of its items, each conflict has a timetable.
    retries = []
    for start, first in zip(starts, firsts):
        for item in first["courses"] + first["unavailable"] if first["status"] == "conflict" else []:
            courses = [code for code in first["courses"] if code != item]
            hours = [each for each in start["unavailable"] if item != "job" and first["unavailable"]]
            if courses:
                retries.append(dict(call="start", id=f"r{len(retries)}", courses=courses, unavailable=hours, count=1))
    for at in range(0, len(retries), 2000):  # One connection holds only so many searches.
        assert all(reply["timetables"] for reply in Portal().ask("conflicts less one item", retries[at:at + 2000]))


def most_restrictions():
    """The memory quota has room for 2,000 usual students, even with every restriction that's allowed."""
    portal = Portal()
    hours = [dict(name=f"{i:0128}", days=WEEK, start="23:50", end="23:55") for i in range(64)]
    for student in range(2000):
        courses = [each["code"] for each in rng.sample(USUAL, 7)]
        assert "error" not in portal.call(dict(call="start", id=f"s{student}", courses=courses, unavailable=hours))


def largest_calls():
    portal = Portal()
    hours = [dict(name=f"r{i}", days=WEEK, start=clock(i * 20), end=clock(i * 20 + 1)) for i in range(64)]
    start = dict(call="start", id="big", courses=[each["code"] for each in HUGE], unavailable=hours, count=100)
    timetables = portal.ask("largest start", [start])[0]["timetables"]
    for reply in portal.ask("largest more", [dict(call="more", id="big", count=100)] * 8):
        timetables += reply["timetables"]
    assert len(timetables) >= 100
    check_stream(start, timetables[:100])

    replies = portal.ask("up to the memory quota", [dict(start, id=f"big{i}") for i in range(24)])
    assert replies[0]["status"] != "error" and replies[-1]["error"] == "busy"


def hard_searches():
    hog, other = Portal(), Portal()
    start = dict(call="start", id="hard", courses=[each["code"] for each in CROWDED])
    more = dict(call="more", id="hard")
    assert {reply["status"] for reply in hog.ask("hard search", [start] + [more] * 20)} == {"searching"}

    # This is over a minute of work, and the other portal doesn't wait for it.
    hog.send([more] * 20_000)
    other.socket.settimeout(10)
    easy = dict(call="start", id="easy", courses=["CROWDED0"])
    assert other.ask("beside a hard search", [easy])[0]["status"] == "more"


def ranked_pages(portal, courses, prefer, count, total):
    """Returns the first `total` timetables with their scores. Each page has to come in two seconds."""
    call = dict(call="start", id="ranked", courses=[each["code"] for each in courses], prefer=prefer, count=count)
    found, slowest = [], 0
    while len(found) < total:
        started, page_end = time.monotonic(), len(found) + count
        while len(found) < page_end:
            reply = portal.call(call)
            found += zip(reply["timetables"], [tuple(score[goal] for goal in prefer) for score in reply["scores"]])
            call = dict(call="more", id="ranked", count=page_end - len(found) or count)
        slowest = max(slowest, time.monotonic() - started)

    print(f"ranking {courses[0]['code']}, {count} to a page: the slowest took {slowest:.3f} s")
    assert slowest < 2
    portal.call(dict(call="close", id="ranked"))
    return found[:total]


def many_timetables():
    portal = Portal()
    found = ranked_pages(portal, TWELVE_HOURS, ["days", "gaps"], 100, 1441)
    assert [score for _, score in found] == [(4, 160)] * 480 + [(4, 400)] * 960 + [(8, 120)]
    assert len({json.dumps(timetable) for timetable, _ in found}) == 1441
    assert ranked_pages(portal, TWELVE_HOURS, ["days", "gaps"], 7, 1441) == found
    ranked_pages(portal, RESTLESS, GOALS, 5, 5)


def ranked_registration_day(prefer):
    """A connection holds 2,000 ranked searches, even with all the hours that a call may have."""
    portal = Portal()
    avoid = [dict(days=WEEK, start=clock(i * 20), end=clock(i * 20 + 10)) for i in range(64)]
    hours = [dict(name=f"{i:0128}", days=WEEK, start="23:50", end="23:55") for i in range(64)]
    opened = 0
    while opened < 2000:
        courses = [each["code"] for each in rng.sample(USUAL, 5)]
        call = dict(call="start", id=f"s{opened}", courses=courses, unavailable=hours, prefer=prefer, avoid=avoid, count=1)
        reply = portal.call(call)
        assert "error" not in reply, reply
        opened += reply["status"] not in ["done", "conflict"]
    assert portal.call(dict(call, id="late"))["error"] == "busy"


def resident_kib(server):
    with open(f"/proc/{server.pid}/statm") as file:
        return int(file.read().split()[1]) * os.sysconf("SC_PAGE_SIZE") // 1024


def endless_ranking(server):
    """A search with billions of timetables sends previews, stops growing, and holds nobody up."""
    portal = Portal()
    more = dict(call="more", id="endless")
    start = dict(call="start", id="endless", courses=[each["code"] for each in FIFTY_HOURS], prefer=["gaps"])
    replies = portal.ask("endless ranking", [start] + [more] * 9)
    for turn in range(1000):
        replies.append(portal.call(more))
        if turn % 100 == 0:
            started = time.monotonic()
            easy = portal.call(dict(call="start", id="easy", courses=["TWELVE0"], prefer=["days"], count=12))
            assert easy["scores"] == [dict(days=4)] * 12 and time.monotonic() - started < 1
        if turn == 100:
            settled = resident_kib(server)

    assert resident_kib(server) < settled + 1024
    assert {reply["status"] for reply in replies} == {"searching"}
    gaps = [reply["preview"]["score"]["gaps"] for reply in replies[9:]]
    assert gaps == sorted(gaps, reverse=True)


def largest_ranked_call(prefer):
    portal = Portal()
    hours = [dict(name=f"r{i}", days=WEEK, start=clock(i * 20), end=clock(i * 20 + 1)) for i in range(64)]
    avoid = [dict(days=WEEK, start=clock(i), end="24:00", weeks=f"{1 + i % 53}") for i in range(64)]
    courses = [each["code"] for each in HUGE]
    start = dict(call="start", id="big", courses=courses, unavailable=hours, prefer=prefer, avoid=avoid, count=100)
    assert portal.ask("largest ranked start", [start])[0]["status"] == "searching"
    replies = portal.ask("largest ranked more", [dict(call="more", id="big", count=100)] * 8)
    check_stream(start, [replies[-1]["preview"]["timetable"]])


def full_mondays():
    """Full sections are left out before the search begins, so it never has to get past them."""
    full = [name for name in section_names(FIFTY_HOURS) if name["section"].startswith("mon")]
    start = dict(call="start", id="late", courses=[each["code"] for each in FIFTY_HOURS], prefer=["gaps"], full=full)
    assert len(full) == 200
    for turn, reply in enumerate(Portal().ask("full Mondays", [start] + [dict(call="more", id="late")] * 99)):
        shown = reply["timetables"] + ([reply["preview"]["timetable"]] if "preview" in reply else [])
        assert shown or turn < 9
        assert all(held["day"] != "mon" for each in shown for entry in each for held in entry["meetings"]["class0"])


def late_registration_day():
    """A connection holds 2,000 ranked searches, with a fifth of their sections full."""
    portal = Portal()
    opened = 0
    while opened < 2000:
        courses = rng.sample(USUAL, 5)
        full = [name for name in section_names(courses) if rng.random() < 0.2]
        codes = [each["code"] for each in courses]
        call = dict(call="start", id=f"s{opened}", courses=codes, unavailable=[], prefer=["days"], full=full, count=1)
        reply = portal.call(call)
        assert "error" not in reply, reply
        check_stream(call, reply.get("timetables", []))
        opened += reply["status"] not in ["done", "conflict"]


def many_full_sections(courses):
    """However many of a five-course student's sections are full, a connection holds 2,000 searches."""
    portal = Portal()
    for student in range(2000):
        wanted = rng.sample(courses, 5)
        labs = section_names([dict(each, classes=each["classes"][1:]) for each in wanted])
        full = rng.sample(labs, rng.choice([rng.randint(1, 256), 256]))
        call = dict(call="start", id=f"s{student}", courses=[each["code"] for each in wanted], full=full, count=1)
        reply = portal.call(call)
        assert reply["status"] == "more", (student, reply)


def largest_call_with_full_sections():
    portal = Portal()
    hours = [dict(name=f"r{i}", days=WEEK, start=clock(i * 20), end=clock(i * 20 + 1)) for i in range(64)]
    full = (section_names(HUGE)[::200] + last_sections(HUGE) * 2)[:256]
    start = dict(call="start", id="big", courses=[each["code"] for each in HUGE], unavailable=hours, full=full, count=100)
    replies = portal.ask("largest start with full sections", [start])
    replies += portal.ask("largest more with full sections", [dict(call="more", id="big", count=100)] * 8)
    timetables = [each for reply in replies for each in reply["timetables"]]
    assert len(timetables) >= 100
    check_stream(start, timetables[:100])


def largest_conflict():
    """One class of the largest call is all full. No call on the way to saying so takes long."""
    portal = Portal()
    hours = [dict(name=f"r{i}", days=WEEK, start=clock(i * 20), end=clock(i * 20 + 1)) for i in range(64)]
    culprits = section_names(HUGE[7:8])[200:400]
    full = last_sections(HUGE[8:])[:56] + culprits
    call = dict(call="start", id="big", courses=[each["code"] for each in HUGE], unavailable=hours, full=full)
    for _ in range(200):
        started = time.monotonic()
        reply = portal.call(call)
        assert time.monotonic() - started < 2
        if reply["status"] != "narrowing":
            break
        call = dict(call="more", id="big")
    assert reply["status"] == "conflict" and reply["courses"] == ["HUGE7"]
    assert all(name in culprits for name in reply["full"])


def short_of_memory():
    """Portals are told that the server is busy, and keep the searches that they have."""
    portals = [Portal() for _ in range(6)]
    start = dict(call="start", courses=[each["code"] for each in HUGE[:8]])
    for portal in portals:
        replies = portal.ask("short of memory", [dict(start, id=f"s{i}") for i in range(40)])
    assert replies[-1]["error"] == "busy"
    assert portals[0].ask("open search", [dict(call="more", id="s0")])[0]["status"] == "more"

    portals[0].ask("closing", [dict(call="close", id=f"s{i}") for i in range(40)])
    assert portals[-1].ask("new search", [dict(start, id="new")])[0]["status"] == "more"


def fill_memory(courses, restrictions, prefer=[], full=[]):
    """Opens this search again and again until the server is busy. No portal loses those that it has."""
    hours = [dict(name=f"{i:0128}", days=WEEK, start="23:50", end="23:55") for i in range(restrictions)]
    start = dict(call="start", courses=[each["code"] for each in courses], unavailable=hours, prefer=prefer, full=full, count=1)
    portals, opened = [], 0
    while True:
        if opened % 2000 == 0:
            portals.append(Portal())
        reply = portals[-1].call(dict(start, id=f"{opened:0128}"))
        if "error" in reply:
            break
        opened += 1

    assert reply["error"] == "busy" and opened > 0
    for portal, first in zip(portals, range(0, opened, 2000)):
        reply = portal.call(dict(call="more", id=f"{first:0128}", count=1))
        assert reply["timetables"] or (prefer and reply["preview"])


@contextlib.contextmanager
def running(**settings):
    server = subprocess.Popen(COMMAND, stdout=subprocess.PIPE, env=dict(os.environ, **settings))
    try:
        assert server.stdout.readline().startswith(b"listening on ")
        yield server
        server.terminate()
        assert server.wait(timeout=15) == 0
    finally:
        server.kill()


USUAL = [usual_course(f"C{i}") for i in range(3000)]
HUGE = [huge_course(f"HUGE{i}") for i in range(20)]
CROWDED = [crowded_course(f"CROWDED{i}") for i in range(20)]
TWELVE_HOURS = hourly_courses("TWELVE", 5, DAYS[:2], range(9, 15))
FIFTY_HOURS = hourly_courses("FIFTY", 20, DAYS, range(8, 18))
RESTLESS = restless_courses()
COURSES = {each["code"]: each for each in USUAL + HUGE + CROWDED + TWELVE_HOURS + FIFTY_HOURS + RESTLESS}

save_catalog([CROWDED[0], CROWDED[0]])
refused = subprocess.run(COMMAND, capture_output=True, text=True, timeout=30)
assert refused.returncode == 2 and "CROWDED0 is listed twice" in refused.stderr, refused

# If a misspelled `lectures` were ignored, its lab would be offered with every lecture.
save_catalog([course("CS101", [[dict(id="L1", meetings=[])], [dict(id="A", meetings=[], lectrues=["L1"])]])])
for settings in [{}, dict(STET_UNKNOWN_KEYS="warn")]:
    refused = subprocess.run(COMMAND, capture_output=True, text=True, timeout=30, env=dict(os.environ, **settings))
    assert refused.returncode == 2 and "lectrues" in refused.stderr, refused

save_catalog(list(COURSES.values()))
with running():
    registration_day()
    most_restrictions()
    largest_calls()
    hard_searches()
with running() as server:
    endless_ranking(server)
    many_timetables()
    for prefer in [GOALS, GOALS[::-1]]:
        largest_ranked_call(prefer)
        ranked_registration_day(prefer)
with running():
    full_mondays()
    late_registration_day()
    largest_call_with_full_sections()
    largest_conflict()
with running(STET_MEMORY="150M"):
    short_of_memory()

for lectures, labs in [(40, 40), (6, 100)]:
    with_labs = [lab_course(f"LABS{i}", lectures, labs) for i in range(20)]
    save_catalog(with_labs)
    with running():
        many_full_sections(with_labs)

# Each part of a search is the largest in one of these.
for count, sizes in [(1, [3]), (20, [2]), (1, [1000]), (1, [2] * 8 + [1000]), (20, [2] * 6), (4, [500] * 3)]:
    spread = spread_courses(count, sizes)
    save_catalog(spread)
    for restrictions in [0, 8, 64]:
        print(f"filling memory: {count} courses with {sizes} sections, {restrictions} restrictions")
        with running(STET_MEMORY="40M"):
            fill_memory(spread, restrictions)
    for prefer in [GOALS, GOALS[::-1]]:
        with running(STET_MEMORY="40M"):
            fill_memory(spread, 0, prefer)

# And each part of what it keeps for full sections is the largest in one of these.
for part, courses, count in [
    ("classes", spread_courses(2, [3] * 3), 1),
    ("slots", spread_courses(1, [1000]), 1),
    ("full slots", spread_courses(1, [300]), 256),
    ("sections", lectures_and_labs([dict(id=f"S{i}", meetings=[]) for i in range(1000)]), 1),
    ("full sections", lectures_and_labs([dict(id=f"S{i}", meetings=[]) for i in range(300)]), 255),
    ("ids", lectures_and_labs([dict(id=f"{i:05000}", meetings=[]) for i in range(20)]), 10),
    ("meetings", lectures_and_labs([dict(id=day, meetings=[meeting(day, at, 1) for at in range(200)]) for day in DAYS]), 1),
    ("lectures", spread_courses(1, [1400, 1400]), 255),
]:
    print(f"filling memory: {part}")
    save_catalog(courses)
    with running(STET_MEMORY="40M"):
        fill_memory(courses, 0, full=last_sections(courses) + section_names(courses)[:count - 1])
