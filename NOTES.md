# Notes

## Open questions
- **Should a dismissed organizer's runner tokens end too?** Here they don't, or every runner would
  be locked out. But an organizer who kept them can still read those runners' downloads and reasons,
  until someone issues new ones.
- **Are 1,000 punches enough?** The spec allows any number of extra ones. Here a download with more
  is refused whole, as is one with a punch that has no time, or a code outside 1 to 65,535.
- **Which courses does a void affect?** Here, every course of the event that visits the control,
  at each visit.
- **Can the jury take a void back?** The spec doesn't provide for it, so a void is final.
- **Who appoints the jury?** Here the server's admin does. An organizer who could issue a jury
  token could void controls.
- **Can a runner be moved to another course, or given another chip, after their download?** Here
  not, since a move to a course without the faulty control would be a void without the jury. So a
  clerical slip that's only noticed after the download can't be put right.
- **May other runners work out a reason from how the results change?** Here they can, in two ways.
  If I become ranked as a control is voided, they can tell that I'd missed it, and if I don't, that
  something else was wrong. They also see `has_conflict`, and so that the jury chose a download for
  me. Hiding either would mean holding the results back until the jury has finished.

## Rules that must always hold
1. My run counts exactly when I started, punched my course's required controls in order, and
   finished. Extra punches never cost me, and a control that's visited twice needs two punches.
2. Nobody slower is placed ahead of me, and nobody whose run doesn't count is placed at all.
3. Only my event's jury can void a control or choose among my downloads. Their reason stays on
   record, with who ruled and when. Nobody can get the same effect by editing a course or an entry
   once it has been run: once my chip has been read, no edit of a course or an entry changes my
   result or whose name is on it, except the jury's, on record.
4. A void applies to everyone on my course alike, and never costs me a run that counted.
5. My download is never altered or lost.
6. I have one result, however often my chip is read.
7. Other runners can't see why my run didn't count, and other events' people see nothing of mine.
8. Nobody can make my event's records too long to read: each of its lists has a limit.
9. Once the courses are locked, only a jury's void changes which controls a course requires.
10. No choice settles more downloads than the juror said they saw.
11. No token that's sent in a path is logged.

## Other rules
- The order of punches is the order in which the chip recorded them, even if their times disagree.
- A punch that's timed before the start or after the finish doesn't count. If the counted download
  has such a punch at the first control that's missing, the explanation says so, and whether the
  first of them on the chip was early or late.
- A chip belongs to one entry in an event, and a course with entries can't be removed.
- A runner has one token. Issuing another, or removing the entry, ends the old one.
- Two downloads are the same if their start, finish and punches are. Times are kept in UTC, to the
  microsecond.
- A download for a chip that nobody is entered with is refused. Correct the entry and upload again.
- Once a runner's chip has been read, their entry and their course can't be removed, and all that
  an organizer can change of those is the course's name.
- Runners who tie, and those who aren't ranked, are listed in the order that they were entered.
- A control can be voided only while some course visits it. The void also covers later downloads,
  and courses that are added later.
- The server doesn't know when the first start is, so the jury can lock at any time, even after a
  download. `courses_locked` comes ahead of any other 409.
- A rename to the name that the runner already has is recorded, and counts toward their 20.
- A choice is checked for `unknown_download`, then `downloads_changed`, then `too_many_choices`.
- A name or a reason that was saved invisible stays so. An edit that sends such a name back
  unchanged is accepted, since it isn't a new one.
