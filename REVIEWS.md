# Reviews

## 2027-01-06, at 163ad3f

**No bug was found.** I read all of the code, and tried these on the built server:
- Delays at each edge of `seconds`, `from` and the year 9999, with offsets, leap seconds, odd JSON,
  a lock, and retries under an `Idempotency-Key`. Also odd names.
- 4,800 random entries, edits, delays, uploads, choices, start rulings and voids, with 30 kills,
  against a model of my own. They had ties, times a microsecond apart, and runs across midnight and
  the start of 1970. All results, start lists and reasons that were compared agreed.
- Most routes as a stranger, a dismissed organizer, the wrong role and another event's people.
- 20,000 entries with the longest names: 16 delays at once beside readers, 10 copies of one retry,
  and 12 kills during or just after a delay. None was half done, lost once acknowledged, or done
  twice. A delay took 0.35 s. With 19,000 downloads of 1,000 punches, the results took 0.5 s.
- 30 uploads for one chip at once, alike and different.
- The data folder through a link, and opened twice. A journal that was cut short, altered or missing
  stopped the server from starting. Only a cut last write after a kill was dropped, with a log line.

### Gaps for the owner to decide
Each of these was seen, and follows from a rule in README.md or NOTES.md, or from the server library.
In the first three, Long is `allotted` with a limit of 2400, and Bob has 10:02 and Cy 10:04.

1. **A delay moves runners who have already left.** After a lock, I sent a delay of 600 from 10:00,
   and then read two chips that had no start. Bob finished at 10:44, which is over time from 10:02,
   but he won with 1920 seconds. Cy punched 31 at 10:09, and her clean run became a `mispunch`.
   Nothing keeps their old starts for the jury to go by. Editing an allotted start has the same gap.
2. **A mistaken delay can only be undone entry by entry.** Sending one twice gave Bob 10:22. So did
   two organizers who sent it under the same `Idempotency-Key`, since a key belongs to one caller.
   A `course` in the query string is ignored, so that delay moved every course. The other way round,
   a `PUT` of an entry that was fetched before a delay put its old start back, with no warning.
3. **Any read of a chip takes its runner out of a delay** (the open question in NOTES.md). I read
   Bob's empty chip before a delay of 600 from 10:02. He kept 10:02, and the reply didn't say so. He
   ran from 10:12 to 10:50, and once the jury chose that download he was `over_time` with 2880
   seconds. He needs a start ruling as well, and nothing prompts one.
4. **A runner who was entered on the wrong course can't be put right** once their chip is read, which
   is when the slip would show. They stay a `mispunch`. The organizer gets 409, the jury 403, and a
   new entry `chip_taken`.
5. **An organizer can drop a runner's control with no jury,** by editing a course that isn't locked,
   or after a lock by moving the runner to a course that lacks it. Both got 200.
6. **Punches count in the chip's order, whatever their times.** On the course 31, 33, a download with
   31 at 10:20 and then 33 at 10:10 was `valid`.
7. **A runner's token outlasts the organizer who issued it,** and still read that runner's downloads.
8. **A void's reason can be invisible.** One soft hyphen (U+00AD) got 201.
9. **A rush for own results is partly refused.** Of 900 runners who asked at once, 20 got 503 on a
   course of 2,000, and 157 on one of 20,000.
10. **One event can fill the memory within its limits.** With a limit of 300 MiB, uploads of 1,000
    punches got 507 after about 13,400. Another event's small writes and reads still worked.

## 2027-01-06, at a529d42

**One bug was found,** in an explanation. No place, time or `reason` was wrong, and no data was lost.

### Bug: a runner who misses one visit to a repeated control is told that they missed another control
- **Input.** The course is 31, 32, 31, 33, 31, 34. Ann starts at 10:00, punches 31 at 10:05, 32 at
  10:10, 33 at 10:20, 31 at 10:25 and 34 at 10:30, and finishes at 10:40. Then get her result.
- **The right answer** is a `mispunch` whose explanation names control 31, number 3 of 6. That's the
  only punch that she lacks, and no other single punch would make her run count. SPEC.md promises
  runners "the reason for their own status".
- **The program said** "Control 33 (number 4 of 6 required) wasn't punched between control 31 and the
  finish." Her chip has 33, after a punch at 31 and before the finish. Bob, who punched all but 33,
  got the same words, so the jury would see two runners fail at 33. A void of 33 ranked only Bob.
- **It also hides a mistimed punch.** Cy punched all six in order, but her first 31 was timed 09:59.
  She was told that 32 wasn't punched, with none of the sentence that NOTES.md promises about a punch
  timed before the start.

The words do hold if "control 31" means Ann's punch at 10:25, and that meets the claim on `judge`.
I count it as a bug since a runner or a juror would take them to mean that 33 is missing.

### What else I tried
I read the code but for the later proofs in src/privacy.stet, and tried these on the built server:
- Courses with loops and laps, a course with every control void, and runs of half a second and of
  10,000 years.
- One download with its start written in seven ways, which was stored once. Numbers that would wrap,
  repeated fields, and 1,000 punches in widely indented JSON.
- Ten races, 200 times each: an upload against a course's edit, an entry's move or removal, or a
  choice; a lock against an edit; a void against a dismissal; a token against others or a removal;
  and an entry against its course's removal or another for its chip. Each ended as if one came first.
  A juror who was dismissed halfway through sending a void got 401.
- Retries of tokens, appointments and uploads, one key on two paths, and a retry after a dismissal.
- Tokens in the query, method, headers, body and malformed paths. None reached the log or the data
  files. After a change of `ADMIN_TOKEN`, the old one was refused.
- 300 entries written by the build at 33cd154, opened directly and by way of ff3f7ec, after kills.
  Every reply kept its values. The build at ff3f7ec refused today's data, and left it whole.
- Disk writes that failed during 1,500 uploads, and seven SIGTERMs during others. Exactly the
  acknowledged uploads were kept, and writes resumed once the disk took them.
- The largest course: 20,000 runners, each with 20 downloads of 1,000 punches. It took 7.6 GB of
  memory, and the journal reached 19 GB before it was rewritten. The results took 0.3 s. A restart
  after a kill took 38 s, and gave the same results.
- 700 connections that kept asking for one runner's result. Most got 503, as in gap 9, but repeated
  uploads and another event's `GET /me` weren't held up.

### More gaps for the owner to decide
Each of these was seen, and follows from a rule in README.md or NOTES.md, or from the server library.

11. **A void can leave one control required twice in a row.** On 31, 32, 31, 33 with 32 void, a runner
    who punched 31 and 33 stayed a `mispunch`: "Control 31 … wasn't punched between control 31 and the
    finish." One who punched 31 twice, a second apart, and then 33 was ranked.
12. **Last week's run counts.** On an `allotted` course, a chip whose start, punch and finish were all
    seven days before the allotted start was ranked, with 900 seconds and no warning. A start ruling
    that was a day early was also taken, and gave 88,800 seconds.
13. **A chip that was never punched can win** once all of its course's controls are void. One with a
    start and a finish half a second apart came first, with 0 seconds.
14. **Twenty bad reads shut out the true one.** It got 409 `too_many_downloads`, and the jury can
    neither choose it nor make room for it.
15. **An `ADMIN_TOKEN` that ends in a newline locks the admin out,** as one read from a file may. The
    server started, and the token without the newline got 401.
