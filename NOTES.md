# Notes

## Open questions
- **Are sections at identical times on different campuses one group?** Here they aren't, since the walks to them differ. Two timetables can therefore differ only in where a class meets.
- **How small is "a small group" of courses?** Here no item in it can be spared, as the spec's last sentence asks. Another, shorter group may exist.
- **Does an unavailable hour need a walk before or after it?** Here it has no campus, so it doesn't.
- **Who may call?** The spec names no sign-in, so anyone who can reach the port may.

## Rules that must always hold
1. My timetable has every class of every course that I asked for, exactly once, and nothing else.
2. I'm never due in two places at once in any teaching week, I always have time to walk between campuses, and no class falls in my unavailable hours.
3. I'm only offered a lab together with a lecture that it's permitted with.
4. I never see the same timetable twice in a stream, and when it ends I've seen them all.
5. If I'm told that some courses and restrictions conflict, they really do. Once the explanation is finished, dropping any one of them makes the rest of them fit.
6. Another student's hard search or bad request doesn't stall or spoil mine.
