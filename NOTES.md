# Notes

## Rules that must always hold
1. Every prayer time is one that the mosque entered, in its timetable or through its staff.
2. Ramadan begins only on a date that staff confirmed.
3. A routine announcement never begins within a protected prayer period.
4. Equipment stays on while any gathering needs it.
5. Equipment isn't switched off for a short gap between two gatherings.
6. No announcement is made twice for one gathering, whatever happens to its time or to the daemon.
7. A change that staff were told was accepted is never lost.
