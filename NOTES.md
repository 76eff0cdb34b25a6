# Notes

## Open questions
None.

## Rules that must always hold
1. My run counts exactly when I have a start to be timed from, then punched my course's required
   controls in order, and finished within any time limit, and it isn't an old run. It's old if my
   course is `allotted`, I finished more than 12 hours before my allotted start, and the jury hasn't
   ruled on my start. Extra punches never cost me, and a control that's visited twice needs two.
2. Nobody slower, from the start that they're timed from, is placed ahead of me, and nobody whose
   run doesn't count is placed at all.
3. Only my event's jury can void a control, choose among my downloads or rule on my start, and their
   reason stays on record, with who ruled and when. Once my chip has been read, nobody can change my
   time limit, and no edit of a course or an entry changes my result, the start that I'm timed from
   or my name, except the jury's, on record. Without such a ruling, I'm never timed from later than
   the start on my counted download.
4. A void applies to everyone on my course alike, and never costs me a run that counted. Once the
   courses are locked, nothing else changes which controls a course requires.
5. My download is never altered or lost, and I have one result, however often my chip is read.
6. No choice settles more downloads than the juror said they saw.
7. If excusing one visit would complete my course, the visit that I'm told I missed is such a one.
8. Other runners can't see my chip's start, the jury's rulings on it, or why my run didn't count,
   even that it was old or over time. They do see my result, whether I await a choice, and how a
   void or a ruling changes those. Other events' people see nothing of mine.
9. A delay changes nothing but allotted starts, and only at the organizer's own event. Everyone
   whose start it covers is either moved by exactly its `seconds` or listed as passed over, never
   both, so those who move keep their order and their gaps. One that's refused moves nobody, and a
   crash never leaves one half done.
10. Nobody can make my event's records too long to read: each of its lists has a limit.
11. No token that's sent in a path is logged.
12. A write with a query parameter changes nothing.

## Other rules
Runs and downloads:
- The order of punches is the order in which the chip recorded them, even if their times disagree.
- If the counted download has a punch at the control that a mispunch names, timed before the start
  or after the finish, the explanation says so, and whether the first such punch was early or late.
- On an `allotted` course, if the two starts are equal, the `start_source` is `allotted`.
- A download is refused whole if it has too many punches, or one with no time or a bad code.
- Two downloads are the same if their start, finish and punches are. Times are kept in UTC, to the
  microsecond.

Courses and entries:
- A chip belongs to one entry in an event, and a course with entries can't be removed.
- A runner has one token. Issuing another, or removing the entry, ends the old one.
- Once a runner's chip has been read, their entry and their course can't be removed.
- A course's name can change at any time, with no record, so two courses can swap names.
- An allotted start can be on any date, and runners can share one.
- `timing` can't be null, and nor can a ruling's `start`.
- An edit may send back an invisible name that older data holds, since it isn't a new one.
- Only a start that a delay would move can get it refused as `start_too_late`.

The jury:
- A control can be voided only while some course visits it. The void covers every visit to it,
  including on courses that are added later. If it lay between two visits to another control, both
  are still required. A course whose controls are all void needs no punch.
- The jury can lock at any time, even after a download.
- The jury may rule any time as a start, even one after the finish.
- A rename or a start ruling that changes nothing is still recorded, and counts toward its limit.

The order of refusals:
- `unexpected_query` comes ahead of a 401, 403, 404 or 405. A `?` with no parameter is ignored.
- `courses_locked` comes ahead of any other 409.
- A choice is checked for `unknown_download`, then `downloads_changed`, then `too_many_choices`.
