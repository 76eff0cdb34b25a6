# Notes

## Open questions
None.

## Rules that must always hold
1. My run counts exactly when I have a start to be timed from, then punched my course's required
   controls in order, and finished within any time limit, and it isn't an old run (rule 18). Extra
   punches never cost me, and a control that's visited twice needs two punches.
2. Nobody slower, from the start that they're timed from, is placed ahead of me, and nobody whose run
   doesn't count is placed at all.
3. Only my event's jury can void a control, choose among my downloads or rule on my start. Their
   reason stays on record, with who ruled and when. Nobody can get the same effect by editing a
   course or an entry once it has been run: once my chip has been read, no edit of a course or an
   entry changes my result or whose name is on it, except the jury's, on record.
4. A void applies to everyone on my course alike, and never costs me a run that counted.
5. My download is never altered or lost.
6. I have one result, however often my chip is read.
7. Other runners can't see why my run didn't count, and other events' people see nothing of mine.
   Results aren't held back for the jury, though. So other runners do see whether a void gets me
   ranked, and whether I await a choice, and may draw what conclusions they can.
8. Nobody can make my event's records too long to read: each of its lists has a limit.
9. Once the courses are locked, only a jury's void changes which controls a course requires.
10. No choice settles more downloads than the juror said they saw.
11. No token that's sent in a path is logged.
12. I'm never timed from later than the start on my counted download, unless my event's jury rules
    so, on record.
13. Once my chip has been read, only the jury can change the start that I'm timed from, and nobody
    can change my time limit.
14. Other runners can't see my chip's start, the jury's rulings on it, or that my run was old or over
    time. As in rule 7, they do see my result change when a ruling changes it.
15. Everyone whom a delay moves is moved by exactly its `seconds`, so we keep our order and the gaps
    between us.
16. A delay changes nothing but allotted starts, and only at the organizer's own event.
17. A delay that's refused moves nobody, and a crash never leaves one half done.
18. On an `allotted` course, no run is ranked that finished more than 12 hours before its runner's
    allotted start, unless the jury has ruled on their start.
19. If excusing one visit would complete my course, the visit that I'm told I missed is such a one.
20. A write with a query parameter changes nothing.
21. Everyone whose allotted start a delay covers is either moved or listed as passed over, never
    both.

## Other rules
- The order of punches is the order in which the chip recorded them, even if their times disagree.
- A punch that's timed before the start or after the finish doesn't count. If the counted download
  has such a punch at the control that a mispunch names, the explanation says so, and whether the
  first of them on the chip was early or late.
- A chip belongs to one entry in an event, and a course with entries can't be removed.
- A runner has one token. Issuing another, or removing the entry, ends the old one. Dismissing the
  organizer who issued it doesn't.
- Only the server's admin appoints officials, including the jury.
- A download is refused whole if it has over 1,000 punches, a punch with no time, or a code outside
  1 to 65,535.
- Two downloads are the same if their start, finish and punches are. Times are kept in UTC, to the
  microsecond.
- A download for a chip that nobody is entered with is refused. Correct the entry and upload again.
- Once a runner's chip has been read, their entry and their course can't be removed, and all that
  an organizer can change of those is the course's name. Not even the jury can move them to another
  course, or give them another chip.
- A course's name can change at any time, with no record. So an organizer may swap two courses'
  names after they've been run or locked. Everyone keeps their place, time and rivals.
- Runners who tie, and those who aren't ranked, are listed in the order that they were entered.
- A control can be voided only while some course visits it. The void is final, and covers every
  visit on every course of the event, including later downloads and courses that are added later.
- The server doesn't know when the first start is, so the jury can lock at any time, even after a
  download. `courses_locked` comes ahead of any other 409.
- A rename to the name that the runner already has is recorded, and counts toward their 20.
- The jury may rule any time as a start, even one after the finish. A ruling that repeats the start
  in force is recorded, and counts toward the 20. None can be withdrawn, only followed by another.
- An allotted start can be on any date. `timing` can't be null, and nor can a ruling's `start`.
- Only a start that a delay would move can get it refused as `start_too_late`, so not that of a
  runner whose chip has been read. They're in `passed_over` even if their start couldn't have moved.
- In `GET /entries/:id/downloads`, the `start` beside `chip` is the allotted one.
- `unexpected_query` comes ahead of a 401, 403, 404 or 405. A `?` with no parameter is ignored.
- A choice is checked for `unknown_download`, then `downloads_changed`, then `too_many_choices`.
- A name or a reason that was saved invisible stays so. An edit that sends such a name back
  unchanged is accepted, since it isn't a new one.
