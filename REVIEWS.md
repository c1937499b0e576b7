# Reviews

## 2027-01-08, at 1eb4f30

Tried on the built program: timetables that were cut short, doubled, piped in, replaced or reached
through links; bad requests, and SIGHUP among busy callers; commands that hang, flood the log, can't
start or leave their process group; a stop or a kill during an announcement; two daemons; disk
errors; clock changes in 11 zones, against Python's; and 50 gatherings with 100 announcements. Cases
that need a time of day ran the real daemon on the simulated machine. Not tried: systemd, and a
command under sudo, which the daemon may be unable to stop at its timeout.

Cases use the example's files on 2027-03-03, unless they say otherwise.

### Bugs

Both need unusual conditions.

1. **A delay that was refused comes into force at the next restart.**
   - Input: at 14:00 the disk begins to fail, after one more sync (`set_disk_fault(:error_after(1))`
     in a scene). Give `delay isha 21:00`. Mend the disk, wait an hour, then kill the daemon and
     start it.
   - Right: isha stays at 19:30. Staff were told "the change couldn't be saved, so it isn't in
     force", `day` showed 19:30, and the disk had worked for an hour.
   - Seen: after the restart isha is at 21:00, with no warning. The lights are off from 18:22 to
     20:30, through the real prayer. The built program also restarts with isha at 21:00, if strace
     fails its syncs with EIO from the delay's second one on. So it does after a reload that's
     refused in that way, if it's stopped while the disk is still failing.

2. **Confirming a month can put two funerals at one time, and both are announced.**
   - Input: give the rules' `funeral` `"season": "ramadan_days"`, and the timetable a `funeral`
     column with 14:00 on 2027-03-03. Give `funeral 14:00 --date 2027-03-03`, and then
     `ramadan 2027-02-08`.
   - Right: one funeral at 14:00, or a refusal. NOTES.md says that any request "that would newly put
     two at one time is refused", and README.md called that proved.
   - Seen: both are accepted, and the plan has FUNERAL and FUNERAL-1 at 14:00. With the same steps
     at the real time of day, "Please form rows" played twice in a row.

### For the owner to decide

Each was seen, and could hurt a user. Most follow from a rule in NOTES.md.

- **A funeral that's over can be held again.** Give `delay isha 22:00`, `funeral --after isha` and
  `delay isha 19:30`, so that it's held at 19:50. At 21:00, reload a file without today's row, as at
  a month's end. It goes back to 22:20, with lights, ventilation and an announcement.
- **A file that's refused at a start is never tried again.** Restart at 11:00 on 10 March with a
  file that begins on the 11th. Nothing runs on the 11th, though the file would have passed since
  the evening. The plan warns, but still gives the reason about the 10th.
- **A planned announcement can be lost with no warning.** Give `funeral 14:00`, and at 13:57 play a
  four-minute announcement by hand. It runs on into the prayer, the funeral call is skipped, the log
  doesn't mention it, and `day --date` still lists it. On a full disk no planned one is made, but
  `day` goes on listing them.
- **An undone delay hides a later correction.** Give `delay isha 20:00` and `delay isha 19:30`, and
  reload with isha at 20:30. The reload is accepted, and isha stays at 19:30 with no mark in the plan.
- **A reload can move a gathering into the past, or put the lights out on people who are waiting.**
  At 12:50, moving dhuhr to 12:00 takes a funeral after it along, and nothing runs for either. At
  19:27, emptying isha's cell switches everything off at once. After `delay maghrib 19:30`, a file
  with isha at 19:15 is accepted, out of order.
- **A mistyped delay can pass the next fajr.** At 19:10, `delay isha 29:45` is accepted. The lights
  stay on all night, and 19:45 isn't protected.
- **`cancel funeral-1` can pick one that's over.** With one at 14:00 today and tomorrow, at 20:30 it
  cancels today's and exits with 0, though `day` lists only tomorrow's.
- **Delaying a funeral after isha takes taraweeh along.** In Ramadan, `delay funeral-1 21:30` moves
  taraweeh to 21:45, as the reply says. A second `funeral --after isha` then adds nothing at 19:50.
- **A funeral that's canceled and added again at the same time is announced again.**
- **A start switches equipment on early,** by up to `join_within`. Started at 11:46, it switches the
  lights on at once, and not at 12:30.
- **Under `nohup`, SIGHUP reloads nothing and logs nothing.** `miqat reload` works.
- **A timetable in the state folder can't be a link to a file outside it.** A start or a reload says
  "access is denied", though `preview` reads it.
