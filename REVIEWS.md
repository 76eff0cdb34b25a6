# Reviews

## 2027-01-06, at 163ad3f

**No bug was found.** I read all of the code, and tried these on the built server:
- Delays at each edge of `seconds`, `from` and the year 9999, with offsets, leap seconds, odd JSON,
  a lock, and retries under an `Idempotency-Key`. Also odd names.
- 4,800 random entries, edits, delays, uploads, choices, start rulings and voids, with 30 kills,
  against a model of my own. They had ties, times a microsecond apart, and runs across midnight and
  the start of 1970. All results, start lists and reasons that were compared agreed.
- Most routes as a stranger, a dismissed organizer, the wrong role and another event's people.
- 20,000 entries with the longest names: 16 delays at once beside readers, 10 copies of one retry,
  and 12 kills during or just after a delay. None was half done, lost once acknowledged, or done
  twice. A delay took 0.35 s. With 19,000 downloads of 1,000 punches, the results took 0.5 s.
- 30 uploads for one chip at once, alike and different.
- The data folder through a link, and opened twice. A journal that was cut short, altered or missing
  stopped the server from starting. Only a cut last write after a kill was dropped, with a log line.

### Gaps for the owner to decide
Each of these was seen, and follows from a rule in README.md or NOTES.md, or from the server library.
In the first three, Long is `allotted` with a limit of 2400, and Bob has 10:02 and Cy 10:04.

1. **A delay moves runners who have already left.** After a lock, I sent a delay of 600 from 10:00,
   and then read two chips that had no start. Bob finished at 10:44, which is over time from 10:02,
   but he won with 1920 seconds. Cy punched 31 at 10:09, and her clean run became a `mispunch`.
   Nothing keeps their old starts for the jury to go by. Editing an allotted start has the same gap.
2. **A mistaken delay can only be undone entry by entry.** Sending one twice gave Bob 10:22. So did
   two organizers who sent it under the same `Idempotency-Key`, since a key belongs to one caller.
   A `course` in the query string is ignored, so that delay moved every course. The other way round,
   a `PUT` of an entry that was fetched before a delay put its old start back, with no warning.
3. **Any read of a chip takes its runner out of a delay** (the open question in NOTES.md). I read
   Bob's empty chip before a delay of 600 from 10:02. He kept 10:02, and the reply didn't say so. He
   ran from 10:12 to 10:50, and once the jury chose that download he was `over_time` with 2880
   seconds. He needs a start ruling as well, and nothing prompts one.
4. **A runner who was entered on the wrong course can't be put right** once their chip is read, which
   is when the slip would show. They stay a `mispunch`. The organizer gets 409, the jury 403, and a
   new entry `chip_taken`.
5. **An organizer can drop a runner's control with no jury,** by editing a course that isn't locked,
   or after a lock by moving the runner to a course that lacks it. Both got 200.
6. **Punches count in the chip's order, whatever their times.** On the course 31, 33, a download with
   31 at 10:20 and then 33 at 10:10 was `valid`.
7. **A runner's token outlasts the organizer who issued it,** and still read that runner's downloads.
8. **A void's reason can be invisible.** One soft hyphen (U+00AD) got 201.
9. **A rush for own results is partly refused.** Of 900 runners who asked at once, 20 got 503 on a
   course of 2,000, and 157 on one of 20,000.
10. **One event can fill the memory within its limits.** With a limit of 300 MiB, uploads of 1,000
    punches got 507 after about 13,400. Another event's small writes and reads still worked.
