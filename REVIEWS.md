# Reviews

Since these were written, bugs 1, 3 and 4 have been fixed, and so have two of the gaps: a file
that's refused at a start, and one that lacks a column. The other findings stay as they are.

## 2027-01-08, at 1eb4f30

Tried on the built program: timetables that were cut short, doubled, piped in, replaced or reached
through links; bad requests, and SIGHUP among busy callers; commands that hang, flood the log, can't
start or leave their process group; a stop or a kill during an announcement; two daemons; disk
errors; clock changes in 11 zones, against Python's; and 50 gatherings with 100 announcements. Cases
that need a time of day ran the real daemon on the simulated machine. Not tried: systemd, and a
command under sudo, which the daemon may be unable to stop at its timeout.

Cases use the example's files on 2027-03-03, unless they say otherwise.

### Bugs

Both need unusual conditions.

1. **A delay that was refused comes into force at the next restart.**
   - Input: at 14:00 the disk begins to fail, after one more sync (`set_disk_fault(:error_after(1))`
     in a scene). Give `delay isha 21:00`. Mend the disk, wait an hour, then kill the daemon and
     start it.
   - Right: isha stays at 19:30. Staff were told "the change couldn't be saved, so it isn't in
     force", `day` showed 19:30, and the disk had worked for an hour.
   - Seen: after the restart isha is at 21:00, with no warning. The lights are off from 18:22 to
     20:30, through the real prayer. The built program also restarts with isha at 21:00, if strace
     fails its syncs with EIO from the delay's second one on. So it does after a reload that's
     refused in that way, if it's stopped while the disk is still failing.

2. **Confirming a month can put two funerals at one time, and both are announced.**
   - Input: give the rules' `funeral` `"season": "ramadan_days"`, and the timetable a `funeral`
     column with 14:00 on 2027-03-03. Give `funeral 14:00 --date 2027-03-03`, and then
     `ramadan 2027-02-08`.
   - Right: one funeral at 14:00, or a refusal. NOTES.md says that any request "that would newly put
     two at one time is refused", and README.md called that proved.
   - Seen: both are accepted, and the plan has FUNERAL and FUNERAL-1 at 14:00. With the same steps
     at the real time of day, "Please form rows" played twice in a row.

### For the owner to decide

Each was seen, and could hurt a user. Most follow from a rule in NOTES.md.

- **A funeral that's over can be held again.** Give `delay isha 22:00`, `funeral --after isha` and
  `delay isha 19:30`, so that it's held at 19:50. At 21:00, reload a file without today's row, as at
  a month's end. It goes back to 22:20, with lights, ventilation and an announcement.
- **A file that's refused at a start is never tried again.** Restart at 11:00 on 10 March with a
  file that begins on the 11th. Nothing runs on the 11th, though the file would have passed since
  the evening. The plan warns, but still gives the reason about the 10th.
- **A planned announcement can be lost with no warning.** Give `funeral 14:00`, and at 13:57 play a
  four-minute announcement by hand. It runs on into the prayer, the funeral call is skipped, the log
  doesn't mention it, and `day --date` still lists it. On a full disk no planned one is made, but
  `day` goes on listing them.
- **An undone delay hides a later correction.** Give `delay isha 20:00` and `delay isha 19:30`, and
  reload with isha at 20:30. The reload is accepted, and isha stays at 19:30 with no mark in the plan.
- **A reload can move a gathering into the past, or put the lights out on people who are waiting.**
  At 12:50, moving dhuhr to 12:00 takes a funeral after it along, and nothing runs for either. At
  19:27, emptying isha's cell switches everything off at once. After `delay maghrib 19:30`, a file
  with isha at 19:15 is accepted, out of order.
- **A mistyped delay can pass the next fajr.** At 19:10, `delay isha 29:45` is accepted. The lights
  stay on all night, and 19:45 isn't protected.
- **`cancel funeral-1` can pick one that's over.** With one at 14:00 today and tomorrow, at 20:30 it
  cancels today's and exits with 0, though `day` lists only tomorrow's.
- **Delaying a funeral after isha takes taraweeh along.** In Ramadan, `delay funeral-1 21:30` moves
  taraweeh to 21:45, as the reply says. A second `funeral --after isha` then adds nothing at 19:50.
- **A funeral that's canceled and added again at the same time is announced again.**
- **A start switches equipment on early,** by up to `join_within`. Started at 11:46, it switches the
  lights on at once, and not at 12:30.
- **Under `nohup`, SIGHUP reloads nothing and logs nothing.** `miqat reload` works.
- **A timetable in the state folder can't be a link to a file outside it.** A start or a reload says
  "access is denied", though `preview` reads it.

## 2027-01-08, a second look, at f295a8c

The code hasn't changed, so bugs 1 and 2 are still open. Tried on the built program: a restart under
another time zone; damage to each field's name in entries.json; rules with repeated keys, huge
timeouts and odd commands; spreadsheets' variations on CSV; what a command inherits and leaves
behind; closed, full and unread streams, including a terminal and a socket; callers who hang up at
once; odd paths for the socket and the state folder; and 4,500 requests, for leaks. On the simulated
machine: a clock that runs ahead, renamed rules, corrected months, and requests during a prayer or
just after midnight. Not tried: systemd, sudo, and an update to the system's time zone data.

### Bugs

Both need unusual conditions. They're numbered on from the last review's.

3. **Correcting the time zone moves every time that staff entered.**
   - Input: the example's rules with `"time_zone": "UTC"`, which looks right in London all winter,
     and this timetable:

         date,dhuhr,asr,maghrib,isha
         2027-03-29,13:30,17:30,19:32,21:00

     Give `funeral 14:00`, `delay asr 18:45` and `delay isha 21:15`, each with `--date 2027-03-29`.
     Stop the daemon, correct the zone to Europe/London, and start it.
   - Right: 14:00, 18:45 and 21:15, as staff entered them and were told. Every prayer time is one
     that the mosque entered (NOTES.md, rule 1), and the timetable's own times do stay as written.
   - Seen: with no warning, the funeral is at 15:00, asr at 19:45, which is after maghrib, and isha
     at 22:15. The plan says that isha was "moved from 22:00", which nobody entered either. On the
     simulated machine, the lights came on for isha at 21:45, after the real one had ended.

4. **Some damage to entries.json goes unnoticed, and loses what staff entered.**
   - Input: give `delay isha 21:00 --date 2027-03-03`, and stop the daemon. In the state folder's
     entries.json, change `"moves"` to `"mover"`, which flips one bit. Start the daemon.
   - Right: it doesn't start, and names the file. NOTES.md says that it "won't start if a file in
     its state folder is damaged", and it doesn't if the same is done to `"date"` or `"start"`.
   - Seen: it starts with no warning, and isha is at 19:30. The next accepted change erases the
     delay from the file for good. The same damage to `"funerals"` drops every added funeral, to
     `"ramadans"` drops Ramadan, and to `"is_canceled"` brings back a canceled funeral.

### For the owner to decide

Each was seen, and could hurt a user. Cases use the example's files on 2027-03-03, unless they say
otherwise.

- **A reload accepts a file that lacks a whole column.** With no isha column, every isha leaves the
  plan with no warning, including tonight's that staff had delayed. Only a missing row is refused.
- **Correcting a mistyped Ramadan doesn't bring Eid back.** With Ramadan on 8 February and Eid on
  9 March, give `ramadan 2027-03-09` by mistake, and then `ramadan 2027-02-08`. Neither reply says
  that Eid was dropped, and nothing runs for its prayer.
- **Eid can be confirmed for a date with no Eid time.** After that Ramadan, `shawwal 2027-03-08` is
  accepted with no warning, and the building is dark from 06:05 to 12:30 that day.
- **Forgetting `--date` can take the protection from a prayer that's under way.** At 19:35,
  `delay isha 20:00`, meant for tomorrow, lets `announce leave-quietly` play at once. Then
  `delay isha 19:30` can't undo it, since that has passed. Five minutes into a funeral,
  `cancel funeral-1` switches the lights off at once.
- **Just after midnight, `funeral --after isha` can pick the next night.** With isha at 23:45, give
  it at 00:04, while people are still there. It's added for 24 hours later, and not for 00:05.
- **A funeral can be moved into another prayer, and its call plays there.** After
  `funeral --after asr` and `delay asr 17:45`, "Please form rows" plays at 17:59, during maghrib.
  With `funeral 16:15`, which is asr's time, "Please silence your phones" plays twice in a row.
- **A delay can put out the lights between two prayers.** At 18:55 they're on only to join maghrib
  to isha, so `delay isha 20:30` switches them off at once. Five minutes later it would hold them on.
- **A clock that runs ahead uses up announcements.** Set it an hour fast at 11:54, and correct it
  three minutes later. Dhuhr's plays an hour early, and not at the real 12:55.
- **Renaming an announcement can repeat it.** Rename silence-phones in the rules and restart at
  12:57, and it plays for dhuhr a second time.
