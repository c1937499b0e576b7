# Notes

There are no open questions.

## Rules that must always hold
1. Every prayer time is one that the mosque entered, in its timetable or through its staff, or comes
   from one by the mosque's own lengths and gaps alone. One that staff entered stays at that clock
   time in any zone whose clocks show it, and otherwise is the first minute after the skip.
2. Ramadan begins only on a date that staff confirmed.
3. A routine announcement never begins within a protected prayer period, even if staff ask for it.
4. Equipment stays on while any gathering needs it, and through a short gap between two gatherings.
5. No announcement is made twice for one gathering, whatever happens to its time or to the daemon.
6. One request plays its announcement once at most, and a refused one plays nothing, then or later.
7. Two announcements never play at once.
8. No accepted delay puts a day's prayers out of order.
9. A gathering never starts before the prayer that it follows has ended.
10. Once a gathering's protected period has begun, no delay, funeral or cancel moves it without
    naming it.
11. A change or a reload that staff were told was accepted is never lost. Short of damage that
    leaves another valid value, a restart keeps it, or the daemon doesn't start and says why.
12. No restart brings in a refused change once the disk has worked for a minute with the daemon
    running, or after a clean stop on a working disk.
13. The daemon never takes up a timetable that a reload would refuse at that moment, even by
    restarting with the same rules. Nor does it stay on the previous timetable for over a minute
    while a reload would accept the file.

## Other rules
SPEC.md and README.md give the rest. A gathering is *held* if it's in the timetable and in season,
or is a funeral that staff added and haven't canceled.

### Equipment
- Equipment that's already on for a gathering when it's delayed stays on, however long the delay,
  and in a new time zone too. The same goes for one that a delay, funeral or cancel moves without
  naming it, but not for one that a reload moves.
- Starting the daemon sends every piece of equipment a command. Stopping it switches nothing.
- A switch that fails is tried again every 15 seconds, and the day ahead warns of it.
- A process that a command leaves behind gets SIGPIPE if it prints after the daemon has stopped.

### Announcements
- They play in the order that they fall due, and one that's due goes before one by hand. One that
  falls due while another is playing waits, and is skipped if it can't wait long enough.
- One that's due before a gathering is skipped once the gathering starts.
- A routine one isn't started in the last two seconds before a protected period. One that has
  already begun plays on. A refusal of one by hand names the gathering and its period.
- One whose command fails, or that a crash cuts off, counts as made. A planned one that can't be
  recorded isn't made.
- A funeral that's canceled and added again is a new one, and is announced again.

### Requests
- One that gets no answer in 30 seconds hasn't been refused. A daemon that was held up still carries
  it out, judging it by the time then.
- With no date, it's about today, but just after midnight a time such as 24:10 is last evening's. A
  delay or a cancel with no date is refused if the day ahead has a nearer gathering of that name
  under another date. So is a funeral after a prayer, by the prayer's name.
- A reply gives a time as it would be entered for that date, so ten past midnight is 24:10.

### Delays and following
- A new time can't be before the timetable's, or in the past. A time hasn't passed until its minute
  is over. A prayer whose time has come can still be delayed, and its protected period moves too.
- A time from staff stands if the timetable later changes, even if that leaves it out of order.
- A follower starts at the later of its own time and the end of that date's prayer plus its gap.
  It still needs its cell and its season. With no such prayer that date, it has its own time.
- Delaying a follower gives it its own time, and it goes on following. A time earlier than following
  allows is refused, naming what it waits for. Being moved by following gives it no time of its own.
- The plan's `after isha` names the prayer even when a funeral comes between.

### Funerals
- One that's added after a prayer has no time of its own until staff delay it. If the prayer leaves
  the timetable, or new rules give it a season, the funeral is held at its own time, or else at the
  time in the first reply.
- Whatever else follows that prayer counts its gap from the funeral's end. Nothing waits for a
  funeral that follows nothing, or whose prayer isn't held.
- `funeral` with the time of another adds nothing, even if one was entered as 24:10 and the other as
  00:10 on the next date. Nor does a second `funeral --after` for the same prayer.
- Any other delay, funeral, cancel or reload that would newly put two at one time is refused, on any
  date, even a past one, and names one to cancel, or else the cell to empty. That includes a
  `funeral --after` that would fall at another's time.
- Two that a change of time zone puts at one time stay two, and each is announced once. Each has its
  own time again in a zone that shows it.

### Months
- A start of Ramadan can be corrected, but not withdrawn. One within 300 days of another corrects
  it.
- Ramadan ends when staff confirm Shawwal, 28 to 30 days after its start. If they don't, it ends
  after the 30th day, and there's no Eid.
- A gathering whose protected period has begun keeps its seasons when a month is confirmed.

### The timetable
- Nothing runs for a date that it lacks, apart from funerals.
- It's refused if the clocks skip one of its times. A time that they show twice means the first.
- For a reload, a prayer is under way from the start of its protected period until that's over and
  it needs no equipment. Before that, its cell can be changed or emptied, even if people are
  gathering. A reload is judged by the times that result from following.
- A reload needs rows and columns only for timetabled gatherings that are held, at their times after
  any delay. The refusal names one column, and any other reason is given first.
- While the warning about the previous timetable stands, the file is tried before each minute's
  commands. A refused reload updates the reason, but never adds the warning.
- If a start can't save the timetable, a changed file is refused, as in a reload. With an unchanged
  file or no previous timetable, the daemon runs with no warning, and tries to save it each minute.
