# Notes

## Open questions
- **Should a reload be refused if it leaves a delayed prayer out of order?** It isn't, since saved
  delays stand, and only the file's own rows are checked. So after `delay maghrib 19:30`, a
  timetable that moves isha to 19:15 is accepted. Refusing it would make staff change the delay first.
- **Should a damaged copy of the previous timetable stop the daemon from starting?** It does, like
  any damaged file in the state folder, since there's nothing to judge the file against (rule 8).
  Removing timetable.json from that folder lets it start on the file alone.

## Rules that must always hold
1. Every prayer time is one that the mosque entered, in its timetable or through its staff.
2. Ramadan begins only on a date that staff confirmed.
3. A routine announcement never begins within a protected prayer period.
4. Equipment stays on while any gathering needs it.
5. Equipment isn't switched off for a short gap between two gatherings.
6. No announcement is made twice for one gathering, whatever happens to its time or to the daemon.
7. A change that staff were told was accepted is never lost.
8. With the rules unchanged, a restart never puts in force a timetable that a reload would refuse
   at that moment.
9. Once staff are told that a reload was accepted, no restart goes back to an older timetable.
10. No accepted delay puts a day's prayers out of order.

## Other rules
- Equipment that's already on for a gathering when it's delayed stays on, however long the delay.
- Starting the daemon sends every piece of equipment a command. Stopping it switches nothing.
- A switch that fails is tried again every 15 seconds, and the day ahead warns of it.
- A process that a command leaves behind gets SIGPIPE if it prints after the daemon has stopped.
- Announcements play one at a time, in the order that they fall due.
- One that's due before a gathering is skipped once the gathering starts.
- A routine one isn't started in the last two seconds before a protected period.
- One that has begun isn't cut off when a protected period begins.
- Every one is routine, unless the rules mark it `"routine": false`.
- One whose command fails, or that a crash cuts off, counts as made. One that can't be recorded
  isn't made.
- A new time can't be in the past, or before the timetable's. A prayer whose time has come can still
  be delayed, and its protected period moves with it.
- A delay moves only the gathering that it names, so taraweeh doesn't follow a delayed isha.
- With no date, a request is about today, but just after midnight a time such as 24:10 is last
  evening's. A delay or a cancel with no date is refused if the day ahead has a nearer gathering of
  that name under another date.
- A time from staff stands even if the timetable later changes, and even if it was the timetable's
  own time when they gave it.
- A second funeral at the same time is the same prayer, even if one was entered as 24:10 and the
  other as 00:10 on the next date. Moving one to the time of another is refused. So is a reload that
  would newly put two at one time, on any date, even a past one.
- A funeral that's canceled and added again is a new one, and is announced again.
- A start of Ramadan can be corrected, but not withdrawn. One within 300 days of another corrects
  it, and Shawwal has to be confirmed again.
- Ramadan ends when staff confirm Shawwal, 28 to 30 days after its start. If they don't, it ends
  after the 30th day, and there's no Eid.
- Confirming a month doesn't remove a gathering whose protected period has begun.
- A reload is refused if the new timetable moves or removes a prayer that's under way. That's from
  the start of its protected period until that's over and it needs no equipment.
- Before that, changing or emptying its cell takes effect at once, even if people are gathering.
- A reload is refused if it has no row for the date of a timetabled gathering that's held and starts
  within 24 hours, counting any delay. A funeral that staff added needs no row.
- The warning about the previous timetable keeps the reason that was found at the start. A refused
  reload neither adds that warning nor changes it.
- If a start can't save the timetable, a changed file is refused, as in a reload. With an unchanged
  file or no previous timetable, the daemon runs with no warning, and tries to save it each minute.
- A timetable is refused if the clocks skip one of its times. A time that the clocks show twice
  means the first.
- Nothing runs for a date that the timetable lacks, apart from funerals.
- The daemon won't start if a file in its state folder is damaged. That includes a time that's days
  from its date, and a Ramadan that isn't 28 to 30 days long.
