#!/usr/bin/env python3
"""Runs the built server on a university-sized catalog, and on the largest calls that it allows.

`main`, at the bottom, lists the checks.
"""
import contextlib, json, os, random, socket, subprocess, time

PROGRAM, PORT = os.environ["PROGRAM"], int(os.environ["PORT"])
COMMAND = [PROGRAM, "--listen", f"127.0.0.1:{PORT}", "--catalog", "catalog.json"]
DAYS = ["mon", "tue", "wed", "thu", "fri"]
WEEK = DAYS + ["sat", "sun"]
WEEKS = {"1-12": set(range(1, 13)), "1,3,5,7,9,11": set(range(1, 13, 2)), "2,4,6,8,10,12": set(range(2, 13, 2))}
WALK = 20
GOALS = ["days", "gaps", "walks", "avoided"]
GOAL_ORDERS = [GOALS, GOALS[::-1]]  # Only a search whose first goal is `avoided` has scouts.
MAX_SEARCHES = 2000  # on one connection
rng = random.Random(1)


# ## Catalogs

def clock(minutes):
    return f"{minutes // 60:02}:{minutes % 60:02}"


def minutes(text):
    return int(text[:2]) * 60 + int(text[3:])


def meeting(day, start, length, campus="north", weeks="1-12"):
    return dict(day=day, start=clock(start), end=clock(start + length), campus=campus, weeks=weeks)


def sections(meeting_lists, prefix="S"):
    """Returns a section for each list of meetings, with the ids S0, S1 and so on."""
    return [dict(id=f"{prefix}{i}", meetings=meetings) for i, meetings in enumerate(meeting_lists)]


def course(code, classes):
    return dict(code=code, classes=[dict(name=f"class{i}", sections=each) for i, each in enumerate(classes)])


def usual_course(code):
    """It has a lecture that meets twice a week, and may have labs, each for one lecture, and tutorials."""
    campus = rng.choice(["north", "city"])

    def meetings(days, length, weeks):
        start = rng.randrange(8, 18) * 60
        return [meeting(day, start, length, campus, weeks) for day in rng.sample(DAYS, days)]

    lectures = sections((meetings(2, 50, "1-12") for _ in range(rng.randint(1, 4))), "L")
    labs = sections((meetings(1, 110, rng.choice(list(WEEKS))) for _ in range(rng.randint(2, 30))), "B")
    tutorials = sections((meetings(1, 50, "1-12") for _ in range(rng.randint(2, 30))), "T")
    for lab in labs:
        lab["lectures"] = [rng.choice(lectures)["id"]]
    return course(code, [lectures, labs, tutorials][:rng.randint(1, 3)])


def huge_course(code):
    """It has six classes of 200 sections, which each meet for five minutes on three days."""
    def meetings():
        return [meeting(day, rng.randrange(280) * 5, 5) for day in rng.sample(DAYS, 3)]

    return course(code, [sections(meetings() for _ in range(200)) for _ in range(6)])


def hours_on(days, hours):
    return [(day, hour) for day in days for hour in hours]


def hourly_sections(hours):
    """Returns a 50-minute section at each of these hours, in weeks 1-4."""
    return sections([meeting(day, hour * 60, 50, weeks="1-4")] for day, hour in hours)


def hourly_courses(name, count, hours):
    return [course(f"{name}{i}", [hourly_sections(hours)]) for i in range(count)]


def lab_course(code, sizes):
    """It has a class of each size, whose sections are spread over 40 hours, and share them if there are more."""
    daytime = hours_on(DAYS, range(9, 17))
    return course(code, [hourly_sections((rng.sample(daytime, 40) * 3)[:size]) for size in sizes])


def restless_course(code, day):
    """Each of its ten sections meets at another time in each of 20 weeks."""
    def meetings(start):
        return [meeting(day, start + week, 50, ["north", "city"][week % 2], f"{week}") for week in range(1, 21)]

    return course(code, [sections(meetings(i * 120) for i in range(10))])


def spread_sections(place, size):
    """Returns `size` sections at different times. Those of different places never clash."""
    return sections([meeting(WEEK[place % 7], i, 1, weeks=f"{1 + place // 7}")] for i in range(size))


def spread_courses(count, sizes):
    """Each has a class of each size. No two classes ever clash."""
    return [course(f"SPREAD{i}", [spread_sections(i * len(sizes) + k, size) for k, size in enumerate(sizes)])
            for i in range(count)]


USUAL = [usual_course(f"C{i}") for i in range(3000)]
HUGE = [huge_course(f"HUGE{i}") for i in range(20)]
CROWDED = hourly_courses("CROWDED", 20, hours_on(["sun"], range(19)))  # one hour too few, which no search can finish
TWELVE_HOURS = hourly_courses("TWELVE", 5, hours_on(DAYS[:2], range(9, 15)))  # 95,040 timetables
FIFTY_HOURS = hourly_courses("FIFTY", 20, hours_on(DAYS, range(8, 18)))  # far too many to rank
RESTLESS = [restless_course(f"RESTLESS{i}", day) for i, day in enumerate(DAYS)]  # 100,000, which are slow to score
UNIVERSITY = USUAL + HUGE + CROWDED + TWELVE_HOURS + FIFTY_HOURS + RESTLESS
BY_CODE = {each["code"]: each for each in UNIVERSITY}


# ## Calls

# A call may have 64 restrictions. The first list rules out sections all day long, and the second takes the most memory.
SCATTERED_HOURS = [dict(name=f"r{i}", days=WEEK, start=clock(i * 20), end=clock(i * 20 + 1)) for i in range(64)]
LONG_NAMED_HOURS = [dict(name=f"{i:0128}", days=WEEK, start="23:50", end="23:55") for i in range(64)]


def start(id, courses, **fields):
    return dict(call="start", id=id, courses=[each["code"] for each in courses], **fields)


def more(id, **fields):
    return dict(call="more", id=id, **fields)


def close(id):
    return dict(call="close", id=id)


def largest_start(id="big", **fields):
    """It has 24,000 sections and 64 restrictions."""
    return start(id, HUGE, unavailable=SCATTERED_HOURS, count=100, **fields)


def section_names(courses, is_full=lambda section: True):
    """Returns each of the courses' sections that `is_full` picks, as `full` names it."""
    return [{"course": each["code"], "class": kind["name"], "section": section["id"]}
            for each in courses for kind in each["classes"] for section in kind["sections"] if is_full(section)]


def last_sections(courses):
    """With these full, each of a search's classes has a full section."""
    return [section_names([dict(each, classes=[kind])])[-1] for each in courses for kind in each["classes"]]


# ## The server and its replies

def save_catalog(courses):
    with open("catalog.json", "w") as file:
        walks = [dict(between=["north", "city"], minutes=WALK)]
        file.write(json.dumps(dict(weeks="1-12", campuses=["north", "city"], walks=walks, courses=courses)))


@contextlib.contextmanager
def running(courses, **settings):
    save_catalog(courses)
    server = subprocess.Popen(COMMAND, stdout=subprocess.PIPE, env=dict(os.environ, **settings))
    try:
        assert server.stdout.readline().startswith(b"listening on ")
        yield server
        server.terminate()
        assert server.wait(timeout=15) == 0
    finally:
        server.kill()


def resident_kib(server):
    with open(f"/proc/{server.pid}/statm") as file:
        return int(file.read().split()[1]) * os.sysconf("SC_PAGE_SIZE") // 1024


class Portal:
    def __init__(self):
        self.socket = socket.create_connection(("127.0.0.1", PORT), timeout=120)
        self.lines = self.socket.makefile("rb")

    def send(self, calls):
        self.socket.sendall("".join(json.dumps(call) + "\n" for call in calls).encode())

    def call(self, call):
        self.send([call])
        line = self.lines.readline()
        assert line, "the server closed the connection"
        return json.loads(line)

    def ask(self, label, calls):
        """Sends all the calls before it reads any reply."""
        started = time.monotonic()
        self.send(calls)
        lines = [self.lines.readline() for _ in calls]
        print(f"{label}: {len(calls)} calls in {time.monotonic() - started:.3f} s")
        replies = [json.loads(line) for line in lines]
        assert [reply["id"] for reply in replies] == [call["id"] for call in calls]
        return replies


def check_stream(call, timetables):
    """The timetables all differ, and each has the call's classes, no full section and no clash."""
    assert len({json.dumps([entry["meetings"] for entry in each]) for each in timetables}) == len(timetables)
    for timetable in timetables:
        assert [entry["course"] for entry in timetable] == call["courses"]
        held = []
        for entry in timetable:
            assert list(entry["meetings"]) == [each["name"] for each in BY_CODE[entry["course"]]["classes"]]
            assert entry["sections"]
            for name in call.get("full", []):
                if name["course"] == entry["course"]:
                    assert all(name["section"] not in group[name["class"]] for group in entry["sections"])
            held += [each for meetings in entry["meetings"].values() for each in meetings]
        for day in DAYS:
            today = sorted((each for each in held if each["day"] == day), key=lambda each: each["start"])
            for i, later in enumerate(today):
                for hours in call.get("unavailable", []):
                    assert day not in hours["days"] or later["end"] <= hours["start"] or hours["end"] <= later["start"]
                for earlier in today[:i]:
                    if WEEKS[earlier["weeks"]] & WEEKS[later["weeks"]]:
                        walk = WALK if earlier["campus"] != later["campus"] else 0
                        assert minutes(earlier["end"]) + walk <= minutes(later["start"])


# ## Mistakes in the catalog

def check_refused(courses, error, **settings):
    save_catalog(courses)
    refused = subprocess.run(COMMAND, capture_output=True, text=True, timeout=30, env=dict(os.environ, **settings))
    assert refused.returncode == 2 and error in refused.stderr, refused


def repeated_course():
    check_refused([CROWDED[0], CROWDED[0]], "CROWDED0 is listed twice")


def misspelled_field():
    """If a misspelled `lectures` were ignored, its lab would be offered with every lecture."""
    courses = [course("CS101", [[dict(id="L1", meetings=[])], [dict(id="A", meetings=[], lectrues=["L1"])]])]
    check_refused(courses, "lectrues")
    check_refused(courses, "lectrues", STET_UNKNOWN_KEYS="warn")


# ## Many students on one connection

def registration_day():
    """2,000 students with jobs call at once. Their pages are right, and their conflicts have no spare item."""
    portal = Portal()
    starts = []
    for student in range(MAX_SEARCHES):
        job = dict(name="job", days=rng.sample(DAYS, 2), start="15:00", end="20:00")
        starts.append(start(f"s{student}", rng.sample(USUAL, rng.randint(4, 7)), unavailable=[job]))
    firsts = portal.ask("first pages", starts)
    assert {reply["status"] for reply in firsts} == {"more", "done", "conflict"}

    paused = [(call, first) for call, first in zip(starts, firsts) if first["status"] == "more"]
    seconds = portal.ask("second pages", [more(call["id"]) for call, _ in paused])
    for (call, first), second in zip(paused, seconds):
        check_stream(call, first["timetables"] + second["timetables"])

    retries = []
    for call, first in zip(starts, firsts):
        for item in first["courses"] + first["unavailable"] if first["status"] == "conflict" else []:
            courses = [BY_CODE[code] for code in first["courses"] if code != item]
            hours = [each for each in call["unavailable"] if item != "job" and first["unavailable"]]
            if courses:
                retries.append(start(f"r{len(retries)}", courses, unavailable=hours, count=1))
    for at in range(0, len(retries), MAX_SEARCHES):
        assert all(reply["timetables"] for reply in Portal().ask("conflicts less one item", retries[at:at + MAX_SEARCHES]))


def fill_connection(draw_start, check_reply=lambda call, reply: None):
    """Starts drawn searches until a connection has 2,000 open. Only the one after those is refused."""
    portal = Portal()
    opened = 0
    while opened < MAX_SEARCHES:
        call = draw_start(f"s{opened}")
        reply = portal.call(call)
        assert "error" not in reply, reply
        check_reply(call, reply)
        opened += reply["status"] not in ["done", "conflict"]
    assert portal.call(dict(call, id="late"))["error"] == "busy"


def room_for_restrictions():
    """A connection holds 2,000 seven-course students, even with every restriction that's allowed."""
    fill_connection(lambda id: start(id, rng.sample(USUAL, 7), unavailable=LONG_NAMED_HOURS))


def room_for_ranking(prefer):
    """It holds 2,000 ranked five-course students, even with all the hours that a call may have."""
    avoid = [dict(days=WEEK, start=clock(i * 20), end=clock(i * 20 + 10)) for i in range(64)]
    fill_connection(lambda id: start(id, rng.sample(USUAL, 5), unavailable=LONG_NAMED_HOURS, prefer=prefer, avoid=avoid, count=1))


def room_for_ranking_with_full_sections():
    """It holds 2,000 ranked five-course students with a fifth of their sections full, and offers none of those."""
    def draw_start(id):
        courses = rng.sample(USUAL, 5)
        return start(id, courses, prefer=["days"], full=section_names(courses, lambda _: rng.random() < 0.2), count=1)

    fill_connection(draw_start, lambda call, reply: check_stream(call, reply.get("timetables", [])))


def room_for_full_sections(class_sizes):
    """It holds 2,000 unranked five-course students, however many of their labs and tutorials are full."""
    courses = [lab_course(f"LABS{i}", class_sizes) for i in range(20)]

    def draw_start(id):
        wanted = rng.sample(courses, 5)
        labs = section_names([dict(each, classes=each["classes"][1:]) for each in wanted])
        return start(id, wanted, full=rng.sample(labs, rng.choice([rng.randint(1, 256), 256])), count=1)

    def check_reply(call, reply):
        assert reply["status"] == "more", reply

    with running(courses):
        fill_connection(draw_start, check_reply)


# ## The largest call

def first_nine_replies(portal, label, call):
    return portal.ask(f"{label}, start", [call]) + portal.ask(f"{label}, more", [more(call["id"], count=100)] * 8)


def largest_stream(label, **fields):
    """Its first nine replies have at least 100 timetables."""
    call = largest_start(**fields)
    timetables = [each for reply in first_nine_replies(Portal(), label, call) for each in reply["timetables"]]
    assert len(timetables) >= 100
    check_stream(call, timetables[:100])


def largest_ranked_call(prefer):
    """With all the hours that it may avoid, it has a preview by its ninth reply."""
    avoid = [dict(days=WEEK, start=clock(i), end="24:00", weeks=f"{1 + i % 53}") for i in range(64)]
    call = largest_start(prefer=prefer, avoid=avoid)
    replies = first_nine_replies(Portal(), "largest ranked call", call)
    assert replies[0]["status"] == "searching"
    check_stream(call, [replies[-1]["preview"]["timetable"]])


def largest_conflict():
    """One of its classes is all full. No call on the way to saying so takes long."""
    portal = Portal()
    culprits = section_names(HUGE[7:8])[200:400]
    call = largest_start(full=last_sections(HUGE[8:])[:56] + culprits)
    for _ in range(200):
        started = time.monotonic()
        reply = portal.call(call)
        assert time.monotonic() - started < 2
        if reply["status"] != "narrowing":
            break
        call = more("big")
    assert reply["status"] == "conflict" and reply["courses"] == ["HUGE7"]
    assert all(name in culprits for name in reply["full"])


def largest_calls_reach_the_quota():
    """A connection's 256 MiB hold some of them, but not 25."""
    replies = Portal().ask("up to the memory quota", [largest_start(f"big{i}") for i in range(25)])
    assert replies[0]["status"] != "error" and replies[1]["status"] != "error" and replies[-1]["error"] == "busy"


# ## Long searches

def hard_search():
    """A search that can't finish doesn't hold up another portal."""
    hog, other = Portal(), Portal()
    replies = hog.ask("hard search", [start("hard", CROWDED)] + [more("hard")] * 20)
    assert {reply["status"] for reply in replies} == {"searching"}

    hog.send([more("hard")] * 20_000)  # This is over a minute of work.
    other.socket.settimeout(10)
    assert other.ask("beside a hard search", [start("easy", CROWDED[:1])])[0]["status"] == "more"


def ranked_pages(portal, courses, prefer, count, total):
    """Returns the first `total` timetables with their scores. Each page has to come in two seconds."""
    call = start("ranked", courses, prefer=prefer, count=count)
    found, slowest = [], 0
    while len(found) < total:
        started, page_end = time.monotonic(), len(found) + count
        while len(found) < page_end:
            reply = portal.call(call)
            found += zip(reply["timetables"], [tuple(score[goal] for goal in prefer) for score in reply["scores"]])
            call = more("ranked", count=page_end - len(found) or count)
        slowest = max(slowest, time.monotonic() - started)

    print(f"ranking {courses[0]['code']}, {count} to a page: the slowest took {slowest:.3f} s")
    assert slowest < 2
    portal.call(close("ranked"))
    return found[:total]


def long_ranking():
    """Some 100,000 timetables come in order and in time, whatever the pages' size."""
    portal = Portal()
    found = ranked_pages(portal, TWELVE_HOURS, ["days", "gaps"], 100, 1441)
    assert [score for _, score in found] == [(4, 160)] * 480 + [(4, 400)] * 960 + [(8, 120)]
    assert len({json.dumps(timetable) for timetable, _ in found}) == 1441
    assert ranked_pages(portal, TWELVE_HOURS, ["days", "gaps"], 7, 1441) == found
    ranked_pages(portal, RESTLESS, GOALS, 5, 5)


def endless_ranking(server):
    """A search with billions of timetables sends previews, stops growing, and holds nobody up."""
    portal = Portal()
    replies = portal.ask("endless ranking", [start("endless", FIFTY_HOURS, prefer=["gaps"])] + [more("endless")] * 9)
    for turn in range(1000):
        replies.append(portal.call(more("endless")))
        if turn % 100 == 0:
            started = time.monotonic()
            easy = portal.call(start("easy", TWELVE_HOURS[:1], prefer=["days"], count=12))
            assert easy["scores"] == [dict(days=4)] * 12 and time.monotonic() - started < 1
        if turn == 100:
            settled = resident_kib(server)

    assert resident_kib(server) < settled + 1024
    assert {reply["status"] for reply in replies} == {"searching"}
    gaps = [reply["preview"]["score"]["gaps"] for reply in replies[9:]]
    assert gaps == sorted(gaps, reverse=True)


def full_mondays():
    """Full sections are left out before the search begins, so it never has to get past them."""
    full = section_names(FIFTY_HOURS, lambda section: section["meetings"][0]["day"] == "mon")
    assert len(full) == 200
    calls = [start("late", FIFTY_HOURS, prefer=["gaps"], full=full)] + [more("late")] * 99
    for turn, reply in enumerate(Portal().ask("full Mondays", calls)):
        shown = reply["timetables"] + ([reply["preview"]["timetable"]] if "preview" in reply else [])
        assert shown or turn < 9
        assert all(held["day"] != "mon" for each in shown for entry in each for held in entry["meetings"]["class0"])


# ## A server that's short of memory

def busy_until_searches_close():
    """Portals are told that the server is busy, keep the searches that they have, and can make room."""
    portals = [Portal() for _ in range(6)]
    for portal in portals:
        replies = portal.ask("short of memory", [start(f"s{i}", HUGE[:8]) for i in range(40)])
    assert replies[-1]["error"] == "busy"
    assert portals[0].ask("open search", [more("s0")])[0]["status"] == "more"

    portals[0].ask("closing", [close(f"s{i}") for i in range(40)])
    assert portals[-1].ask("new search", [start("new", HUGE[:8])])[0]["status"] == "more"


def fill_memory(label, courses, **fields):
    """Opens one search again and again until a small server is busy.

    If the search took more memory than is set aside for it, the server would run out first, and end a connection.
    """
    print(f"filling memory: {label}")
    with running(courses, STET_MEMORY="40M"):
        portals, opened = [], 0
        while True:
            if opened % MAX_SEARCHES == 0:
                portals.append(Portal())
            reply = portals[-1].call(start(f"{opened:0128}", courses, count=1, **fields))
            if "error" in reply:
                break
            opened += 1

        assert reply["error"] == "busy" and opened > 0
        for portal, first in zip(portals, range(0, opened, MAX_SEARCHES)):
            reply = portal.call(more(f"{first:0128}", count=1))
            assert reply["timetables"] or ("prefer" in fields and reply["preview"])


def memory_for_searches():
    """Each part of a search, and of a ranking, is the largest in one of these."""
    for count, sizes in [(1, [3]), (20, [2]), (1, [1000]), (1, [2] * 8 + [1000]), (20, [2] * 6), (4, [500] * 3)]:
        courses = spread_courses(count, sizes)
        label = f"{count} courses with {sizes} sections"
        for restrictions in [0, 8, 64]:
            fill_memory(f"{label}, {restrictions} restrictions", courses, unavailable=LONG_NAMED_HOURS[:restrictions])
        for prefer in GOAL_ORDERS:
            fill_memory(f"{label}, ranked by {prefer[0]}", courses, prefer=prefer)


def fill_memory_with_full_sections(label, courses, others=0):
    """The last section of each class is full, and so are this many others."""
    fill_memory(label, courses, full=last_sections(courses) + section_names(courses)[:others])


def with_three_labs(lectures):
    """Returns a catalog of one course, whose labs are on Sunday."""
    return [course("WIDE", [lectures, sections([meeting("sun", i, 1)] for i in range(3))])]


def memory_for_full_sections():
    """Each thing that a search keeps for its full sections is the largest in one of these."""
    long_ids = [dict(id=f"{i:05000}", meetings=[]) for i in range(20)]
    fill_memory_with_full_sections("many full sections in one slot", with_three_labs(sections([[]] * 300)), 254)
    fill_memory_with_full_sections("full sections with long ids", with_three_labs(long_ids), 9)
    fill_memory_with_full_sections("many slots with a full section", spread_courses(1, [300]), 255)
    fill_memory_with_full_sections("large sets of lectures", spread_courses(1, [1400, 1400]), 254)


def classes_stay_shared():
    """Nothing is set aside for a copy of a class that has a full section. In each of these, copies would be large."""
    many_meetings = sections([meeting(day, at, 1) for at in range(200)] for day in DAYS)
    fill_memory_with_full_sections("several classes", spread_courses(2, [3] * 3))
    fill_memory_with_full_sections("a class with many slots", spread_courses(1, [1000]))
    fill_memory_with_full_sections("a slot with many sections", with_three_labs(sections([[]] * 1000)))
    fill_memory_with_full_sections("slots with many meetings", with_three_labs(many_meetings))


def main():
    repeated_course()
    misspelled_field()

    with running(UNIVERSITY):
        registration_day()
        room_for_restrictions()
        largest_stream("largest call")
        largest_calls_reach_the_quota()
        hard_search()  # It leaves this server with work to do, so it comes last.

    with running(UNIVERSITY) as server:
        endless_ranking(server)  # It measures the server's memory, so it comes first.
        long_ranking()
        for prefer in GOAL_ORDERS:
            largest_ranked_call(prefer)
            room_for_ranking(prefer)

    with running(UNIVERSITY):
        full_mondays()
        room_for_ranking_with_full_sections()
        largest_stream("largest call with full sections", full=(section_names(HUGE)[::200] + last_sections(HUGE) * 2)[:256])
        largest_conflict()

    with running(UNIVERSITY, STET_MEMORY="150M"):
        busy_until_searches_close()

    room_for_full_sections([40, 40, 40])
    room_for_full_sections([6, 100, 100])
    memory_for_searches()
    memory_for_full_sections()
    classes_stay_shared()


if __name__ == "__main__":
    main()
