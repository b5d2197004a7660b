# Reviews

## 2027-01-07, at 77c10c5

### What was tried
- **On the running server:** strangers and wrong roles, odd names, hours, times, numbers and page cursors, a repeated and a reused Idempotency-Key, a body that never finishes, reads racing with corrections and allowance changes, and a kill during a breakdown, then a restart and a retry. All were right.
- **Size:** a delay or a breakdown took 4 s with 2,000 parcels on 12 stops, and 11 to 13 s with 1,000 on 100 stops.
- **On a simulated clock:** the gaps that README.md and NOTES.md name, which are listed below.
- **Fresh seeds:** 27 for the random days in src/busy_days.tests, and 4 for the model of corrections. They showed no bug, but three stopped on the tests' own assumptions. Seed 106 of the first doesn't allow for an overdue bus whose office has since opened, if the parcel isn't rebooked. Seeds 100 and 103 of the second stop early, when an hour's requests take over a simulated second.

### Bug: a heavier parcel takes another's place on a bus that it has yet to board
Mombasa, Nairobi and Kisumu are open 06:00-22:00, with 30 minutes' handling and storerooms. Each bus allows 50,000 g.

| Bus | Stops |
|-|-|
| 1 | Mombasa 07:00, Nairobi 13:00 |
| 2 | Nairobi 14:00, Kisumu 19:00 |
| 3 | Mombasa 07:30, Nairobi 13:15 |

1. Book B (10,000 g) and then A (4,500 g), from Mombasa to Kisumu. Both get buses 1 and 2, for 19:30.
2. Scan A onto bus 1.
3. Before 07:00, correct A to 45,000 g.

**Right answer:** B makes way on bus 1, goes by the empty bus 3, and is still on bus 2 for 19:30. A keeps bus 1, and is stranded. At 45,000 g it no longer fits on bus 2, and NOTES.md says that on a bus that it has yet to board, it "takes no other parcel's place there, however old it is". README.md's table of corrections also has A replanned or stranded.

**What it did:** A kept buses 1 and 2, for 19:30. B was stranded, and listed as `weight_change`, and a dispatcher's replan couldn't help it. The same happens if A is the older one. If bus 1 allows 55,000 g, B does keep bus 2, and A is stranded.

### For the owner to decide
Each of these is as README.md or NOTES.md describes it, but could hurt someone. The buses are those of TICKET.md, unless a case has its own.

1. **A refused correction lets the bus be overloaded further.** A Mombasa-Voi-Nairobi bus allows 50,000 g, and has 4,500 g and 10,000 g aboard. Correcting the first to its true 45,000 g gets `already_aboard`, and leaves no trace. Voi can then book 35,000 g more, so the manifest shows 49,500 g for a load of 90,000 g.
2. **A refused report hides that the bus has gone.** On that bus, 30,000 g isn't scanned off at Voi, and 30,000 g is scanned on. The report gets `already_aboard`, so a third parcel, which was left behind at Voi, is still promised for 13:30 and isn't listed.
3. **A mistyped weight strands someone else's parcel.** With 4,500 g aboard bus 1 and 10,000 g waiting, typing 45,000 g and then 4,500 g again leaves the waiting one stranded. The conductor's scan of it gets `not_booked`, and the clerk's reply doesn't mention it. The same slip on a parcel that isn't aboard can strand that one.
4. **A report that's sent late is taken for a late bus.** Bus 1 leaves on time, but is reported at 11:00. It's delayed by four hours, and its parcel is stranded and gives up bus 2. A dispatcher can put the arrival back, but not the time that it left.
5. **A parcel that's in a broken bus is on another bus's manifest, with no warning.** Bus 1 breaks down at 12:00, five hours out. Its parcel is booked on a 13:00 from Mombasa, whose manifest lists it under `load` like any other. Only the parcel and its rebooking say `is_provisional`.
6. **A promise can stay after it has become impossible.** A parcel that's scanned onto bus 1 five hours late is still promised for 19:30. One that's never loaded is still `booked` three days later, for a time that has passed. Neither is listed.
7. **A parcel can be barred from a bus that it could be on.** A dispatcher's replan at 07:05, while bus 1 is late and still at the station, strands its parcel. So does a report that's sent before the parcel has been scanned on. Either way, scanning it on then gets `not_booked`.
8. **A parcel can be booked after a night with no storeroom.** One is waiting at Voi for the 20:00, and at 00:10 that's delayed to 07:00. It's booked for that bus, and never stranded for staff to secure.
9. **An older parcel can be stranded while a newer one takes freed space,** as a test in src/replanning.tests shows.
10. **One large change holds up every counter.** Behind the 13 s delay above, 20 bookings took 14 to 37 s, and reading one parcel took 20 s.

## 2027-01-07, second review, at 96b8594
No code has changed since the first, so its bug and its gaps are still open.

### What was tried
- **On a simulated clock:** an office's hours changed while a parcel is there, a bus that goes out and back, one that makes up time, one that stands at a stop, and mistaken or missed scans. These gave the bug and the gaps below.
- **An upgrade:** a database was filled by the build at 08e707a, and then got about 11,000 random requests from this one, with routes that call twice at an office and stops a minute apart. None got a 5xx. Their answers weren't checked against a model.
- **On the running server:** the database's connection cut during a rebooking and then three retries at once, a caller who hangs up, one Idempotency-Key from two clerks, a retry with a revoked token, a misspelled weekday, and paging through long lists. All were right.
- **Size:** with 7,500 departures and 4,700 parcels booked, changing or closing a hub took up to 2 s. With two years of history added by SQL (a million parcels and 360,000 departures), a booking took 0.05 s and a breakdown 0.5 s. A manifest of 6,000 parcels took 0.03 s.

### Bug: an office's new hours are applied to days that have passed
NOTES.md says that only an office's open hours count toward handling. After `PUT /offices/:id`, a waiting parcel is credited with hours when the office was shut, and loses those when it was open. Each office here has 30 minutes' handling and a storeroom, and is open 06:00-22:00 daily unless a case says otherwise.

**A transfer is booked without its handling time.** Nairobi is open 08:00-17:00.

| Bus | Stops |
|-|-|
| 1 | Mombasa Monday 13:00, Nairobi 16:55 |
| 2 | Nairobi Tuesday 08:05, Kisumu 13:00 |
| 3 | Nairobi Tuesday 09:00, Kisumu 14:00 |

1. Book a parcel from Mombasa to Kisumu. It gets buses 1 and 3. Scan it on, and off in Nairobi at 16:55.
2. On Tuesday at 08:00, change Nairobi's hours to 08:00-20:00.
3. Report that bus 3 has broken down.

**Right answer:** it's stranded, as it is without step 2. By 08:05 Nairobi will have been open for only 10 of its 30 minutes, and SPEC.md requires "enough handling time" at every transfer.

**What it did:** it booked bus 2, and promised 13:30. Likewise, a parcel that arrives for Nairobi itself at 16:55 is due on Tuesday at 08:25, and step 2 lists its new time as Monday at 17:25, when the office was shut. A test in src/timetable_changes.tests expects an arrived parcel's handling to be recounted by new hours, though only within one day.

**A parcel that was handled yesterday is stranded.** There's one bus, from Mombasa on Monday at 06:15 to Nairobi at 13:00.

1. On Sunday at 10:00, book a parcel on it, for Monday at 13:30.
2. On Monday at 06:05, change Mombasa's hours so that it no longer opens on Sundays.

**Right answer:** nothing is rebooked. Its handling was done on Sunday by 10:30, and Mombasa is open when the bus leaves, so its plan keeps the rules and stands (rule 4).

**What it did:** it stranded the parcel, as `office_change`. A dispatcher's replan left it stranded, and the conductor's scan got `not_booked`.

### For the owner to decide
These go on from the first review's. Each fits README.md and NOTES.md, but could hurt someone.

11. **A bus that calls twice at an office can be overloaded with no warning.** It runs Mombasa, Voi, Nairobi, Voi, Mombasa, allows 50,000 g, and has 40,000 g aboard for Nairobi. Another 40,000 g is booked from Voi at 17:00, on the way back. Scanning that on at 08:58, on the way out, gets 200, and so does the report that the bus has left. The manifest shows 40,000 g to Nairobi, for a load of 80,000 g.
12. **A bus that makes up time can't be reported, and is booked after it has gone.** It leaves Mombasa an hour late, which moves Voi from 11:00 to 12:00. It leaves Voi at 11:15, and that report gets `wrong_time`. At 11:20 Voi books a parcel on it.
13. **Renaming an office can strand a parcel that would have made its bus.** One comes from Mombasa to Nairobi at 13:00 for the 14:00, and its scan off is missed. At 13:35 Mombasa is renamed. The parcel is taken to arrive only then, so it's stranded, and scanning it onto the 14:00 gets `not_booked`.
14. **A scan off can't be taken back.** A parcel for Nairobi is scanned off by mistake at Voi, five minutes before its bus goes on. It's stranded and gives up its space, even if it never left the hold. Scanning it on again gets `not_booked`, and a replan doesn't help.
15. **A parcel isn't taken off a bus that's standing at a stop.** The bus is at Voi from 10:00 to 11:00, and at 10:05 the parcel's connection in Nairobi breaks down. It's stranded, even after a replan, though a 12:00 from Voi would deliver it. It gets that bus only if staff think to scan it off.
