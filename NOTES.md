# Notes

There are no open questions.

## Rules that must always hold
1. Every prayer time is one that the mosque entered, in its timetable or through its staff, or comes
   from one by the mosque's own lengths and gaps alone. One that staff entered stays at that clock
   time in any zone whose clocks show it, and otherwise is the first minute after the skip.
2. Ramadan begins only on a date that staff confirmed.
3. A routine announcement never begins within a protected prayer period, even if staff ask for it.
4. Equipment stays on while any gathering needs it, and through a short gap between two gatherings.
5. No announcement is made twice for one gathering, whatever happens to its time or to the daemon.
6. One request plays its announcement once at most, and a refused one plays nothing, then or later.
7. Two announcements never play at once.
8. No accepted delay puts a day's prayers out of order.
9. A gathering never starts before the prayer that it follows has ended.
10. Once a gathering's protected period has begun, no delay, funeral or cancel moves it without
    naming it.
11. A change or a reload that staff were told was accepted is never lost. Short of damage that
    leaves another valid value, a restart keeps it, or the daemon doesn't start and says why.
12. No restart brings in a refused change once the disk has worked for a minute with the daemon
    running, or after a clean stop on a working disk.
13. The daemon never takes up a timetable that a reload would refuse at that moment, even by
    restarting with the same rules. Nor does it stay on the previous timetable for over a minute
    while a reload would accept the file.

## Other rules
- Equipment that's already on for a gathering when it's delayed stays on, however long the delay.
- Starting the daemon sends every piece of equipment a command. Stopping it switches nothing.
- A switch that fails is tried again every 15 seconds, and the day ahead warns of it.
- A process that a command leaves behind gets SIGPIPE if it prints after the daemon has stopped.
- Announcements play in the order that they fall due. Each is playing until its command exits.
- One that's due before a gathering is skipped once the gathering starts.
- A routine one isn't started in the last two seconds before a protected period.
- One that has begun isn't cut off when a protected period begins.
- Every one is routine, unless the rules mark it `"routine": false`.
- One whose command fails, or that a crash cuts off, counts as made. One that can't be recorded
  isn't made.
- Staff can play any of the rules' announcements by hand, and again once it has ended. It's for no
  gathering, so it isn't planned or recorded, and neither a failure nor a restart plays it again.
- A routine one by hand is refused in a protected period, naming the gathering and its period.
- Any is refused while another is playing. A planned one that's due goes first, so the refusal names
  it. One that falls due later waits, and is skipped if it can't wait long enough.
- A request that gets no answer in 30 seconds hasn't been refused. A daemon that was held up still
  carries it out, judging it by the time then.
- A new time can't be in the past, or before the timetable's. A prayer whose time has come can still
  be delayed, and its protected period moves with it.
- A follower starts at the later of its own time and the end of that date's prayer plus its gap.
  It still needs its cell and its season. With no such prayer that date, it has its own time.
- A funeral that's added after a prayer has no time of its own until staff delay it. If the prayer
  leaves the timetable, it's held at its own time, or else at the time in the first reply. The same
  goes if new rules give the prayer a season.
- That funeral goes first, so whatever else follows the prayer counts its gap from the funeral's
  end. Nothing waits for one that was added with a clock time, or whose prayer isn't held.
- Delaying a follower gives it its own time, and it goes on following. A time earlier than following
  allows is refused, naming what it waits for.
- A gathering that a delay, funeral or cancel moves without naming it counts as delayed, but gets no
  time of its own. The request is refused if that gathering's protected period has begun, or if its
  new time has passed. A time hasn't passed until its minute is over.
- A reload moves followers too, and is judged by the times that result. That isn't a delay, so no
  equipment is held on for them.
- The plan says `after isha` only if following makes a gathering later than its own time, or it has
  none. It names the prayer even when a funeral comes between.
- A reply gives a time as it would be entered for that date, so ten past midnight is 24:10.
- With no date, a request is about today, but just after midnight a time such as 24:10 is last
  evening's. A delay or a cancel with no date is refused if the day ahead has a nearer gathering of
  that name under another date. So is a funeral after a prayer, by the prayer's name.
- A time from staff stands even if the timetable later changes, and even if it was the timetable's
  own time when they gave it.
- A funeral that's added with the clock time of another is the same prayer, even if one was entered
  as 24:10 and the other as 00:10 on the next date. So is a second one after the same prayer. Any
  other delay, funeral, cancel or reload that would newly put two at one time is refused, on any
  date, even a past one, and names one to cancel, or else the cell to empty. Confirming a month
  isn't checked for that.
- A funeral after a prayer doesn't take over one that was added at that clock time. It's refused,
  and names that one to cancel.
- A funeral that's canceled and added again is a new one, and is announced again.
- A start of Ramadan can be corrected, but not withdrawn. One within 300 days of another corrects
  it, and Shawwal has to be confirmed again.
- Ramadan ends when staff confirm Shawwal, 28 to 30 days after its start. If they don't, it ends
  after the 30th day, and there's no Eid.
- Confirming a month doesn't remove a gathering whose protected period has begun.
- A reload is refused if the new timetable moves or removes a prayer that's under way. That's from
  the start of its protected period until that's over and it needs no equipment.
- Before that, changing or emptying its cell takes effect at once, even if people are gathering.
- A reload is refused if it has no row for the date of a timetabled gathering that's held and starts
  within 24 hours, counting any delay. A funeral that staff added needs no row.
- It's also refused if it lacks the column of a timetabled gathering that's held and has yet to
  start, on any date, counting any delay. One that's out of season needs no column, and nor does a
  funeral that staff added. The refusal names one column, and any other reason is given first.
- A reload may leave a delayed prayer out of order, since only the file's own rows are checked.
- While the warning about the previous timetable stands, the file is tried as each minute begins,
  before that minute's commands. A refused reload updates the reason, but never adds the warning.
- If a start can't save the timetable, a changed file is refused, as in a reload. With an unchanged
  file or no previous timetable, the daemon runs with no warning, and tries to save it each minute.
- A timetable is refused if the clocks skip one of its times. A time that the clocks show twice
  means the first.
- Two funerals that a change of time zone puts at one time stay two, and each is announced once.
  Each has its own time again in a zone that shows it.
- A delay that held equipment on still does in a new zone, from the clock time that it came on.
- Nothing runs for a date that the timetable lacks, apart from funerals.
- The daemon won't start if a file in its state folder is damaged. That includes its copy of the
  timetable, a field that it doesn't know, a missing one that it has always written, a time that's
  days from its date, and a Ramadan that isn't 28 to 30 days long.
