# Notes

## Open questions
- **May an organizer swap two courses' names after they've been run?** Here they can, since a
  course's name may change whether or not it's locked. Everyone keeps their place, time and rivals,
  but the winner of Long is then shown under the heading Short, with no record. The alternative is
  to leave that to the jury, as with a runner's name.

## Rules that must always hold
1. My run counts exactly when I started, punched my course's required controls in order, and
   finished. Extra punches never cost me, and a control that's visited twice needs two punches.
2. Nobody slower is placed ahead of me, and nobody whose run doesn't count is placed at all.
3. Only my event's jury can void a control or choose among my downloads. Their reason stays on
   record, with who ruled and when. Nobody can get the same effect by editing a course or an entry
   once it has been run: once my chip has been read, no edit of a course or an entry changes my
   result or whose name is on it, except the jury's, on record.
4. A void applies to everyone on my course alike, and never costs me a run that counted.
5. My download is never altered or lost.
6. I have one result, however often my chip is read.
7. Other runners can't see why my run didn't count, and other events' people see nothing of mine.
   Results aren't held back for the jury, though. So other runners do see whether a void gets me
   ranked, and whether I await a choice, and may draw what conclusions they can.
8. Nobody can make my event's records too long to read: each of its lists has a limit.
9. Once the courses are locked, only a jury's void changes which controls a course requires.
10. No choice settles more downloads than the juror said they saw.
11. No token that's sent in a path is logged.

## Other rules
- The order of punches is the order in which the chip recorded them, even if their times disagree.
- A punch that's timed before the start or after the finish doesn't count. If the counted download
  has such a punch at the first control that's missing, the explanation says so, and whether the
  first of them on the chip was early or late.
- A chip belongs to one entry in an event, and a course with entries can't be removed.
- A runner has one token. Issuing another, or removing the entry, ends the old one. Dismissing the
  organizer who issued it doesn't.
- Only the server's admin appoints officials, including the jury.
- A download is refused whole if it has over 1,000 punches, a punch with no time, or a code outside
  1 to 65,535.
- Two downloads are the same if their start, finish and punches are. Times are kept in UTC, to the
  microsecond.
- A download for a chip that nobody is entered with is refused. Correct the entry and upload again.
- Once a runner's chip has been read, their entry and their course can't be removed, and all that
  an organizer can change of those is the course's name. Not even the jury can move them to another
  course, or give them another chip.
- Runners who tie, and those who aren't ranked, are listed in the order that they were entered.
- A control can be voided only while some course visits it. The void is final, and covers every
  visit on every course of the event, including later downloads and courses that are added later.
- The server doesn't know when the first start is, so the jury can lock at any time, even after a
  download. `courses_locked` comes ahead of any other 409.
- A rename to the name that the runner already has is recorded, and counts toward their 20.
- A choice is checked for `unknown_download`, then `downloads_changed`, then `too_many_choices`.
- A name or a reason that was saved invisible stays so. An edit that sends such a name back
  unchanged is accepted, since it isn't a new one.
