# Notes

## Open questions
- Should a late report move the halfway point between a bus's two calls at an office? Its ticket says that reports make no difference. For now it makes none that a call is marked as left, but halfway goes by the stops' present `leaves_at`, which a late report moves. Otherwise a bus that's hours late would take the parcel on at its first call again.

## Rules that must always hold
1. The grams booked on a bus never exceed its allowance on any stretch of road, counting parcels that were carried past their stop.
2. A parcel is only booked on or off a bus at an open office, with enough handling time in between.
3. A parcel is only booked to wait overnight at an office with a storeroom.
4. A parcel is booked for the earliest arrival that those rules allow, and is only turned away or stranded if no route has it ready within 14 days.
5. Replanning starts at the last scan, and releases all the space that the parcel no longer needs.
6. After a breakdown, no parcel is left booked on that bus. Each is listed with its new collection time, or as stranded.
7. Only clerks book parcels, only dispatchers and the admin change departures and offices, and only conductors scan a parcel onto a bus. The one change that a conductor can make to a departure is to report that it has left a stop.
8. A parcel is only shown as arrived, and only handed over, when it was last scanned in at its destination.
9. A parcel that hasn't been collected or canceled is always planned from its last scan, whatever scans came before.
10. A manifest never tells a conductor to unload a stranded parcel at an office that's closed when the bus is due.
11. A breakdown is recorded however far ahead the timetable is entered.
12. A new route never uses a bus that should have left, except the one that the parcel was booked on and waiting for.
13. Whenever a parcel's collection date changes, it's listed with its new time, unless it was canceled.
14. Once a bus has left a stop, no parcel is booked to wait for it there, or to come off there, whatever the timetable says.
15. A report that a bus has left takes effect once, however often it's sent.
16. A parcel has one weight, wherever it's shown or counted.
17. A correction of a parcel's weight never changes where or when it was last scanned.
18. Time when an office was shut never counts as handling, and time when it was open always does.
19. A corrected parcel never takes another's place on a bus that it has yet to board.
20. Changing a name never changes a parcel's plan.

## Other rules
- An office has one opening for each weekday, somewhere between 00:00 and 24:00, with no lunch breaks or holidays.
- "Overnight" is any wait at an office that passes midnight in Kenya, even if the office never closes. A parcel that stays in a bus's hold isn't waiting at an office.
- A parcel that's at an office with no storeroom, and that no bus can take today, is stranded, for staff to secure and to replan later.
- Each office has its own handling time, and only its open hours count toward that. At its closing time it's already closed.
- Handling counts each moment by the hours that the office had then, and a collection time is one at which it was or will be open. A new handling time applies to parcels that are already there. Whether an office is open for a bus goes by its present hours, even if the bus is overdue.
- In a database from before past hours were kept, each office's hours at the upgrade are taken to have always applied.
- The rules for a transfer also apply where a parcel is handed in, and at its destination. It can be collected once it has been handled there, which with no storeroom has to be the same day. A clerk may hand it over sooner.
- A new route is only given if the parcel can be collected within 336 hours, inclusive, of the moment of planning. A parcel may keep its own promised route however late that has become, except in a dispatcher's replan. An arrived parcel's time has no limit.
- Of equally early routes, the one with the fewest buses is booked, and then the one with the fewest stretches.
- A new parcel with no route isn't saved. A booked one that loses its route is stranded until a dispatcher replans it, or it's scanned in at another office. If it's on a running bus, a change to that bus, or to an office on the part that it keeps, also replans it, unless that alters only a name, or nothing. So does a report that delays the bus, or that carries the parcel past its stop.
- A plan stands while it keeps the rules and is no later than promised. A new bus, or freed space, moves nothing by itself.
- A change to an office or a departure that alters only its name, or nothing, rechecks no parcel. Any other change to an office rechecks a booked parcel only if it's planned from a wait there, or has yet to get on or off there.
- When several parcels have to move, the oldest goes first. None takes the space of a parcel whose plan stands.
- A parcel whose plan has only become later keeps its space until its turn. If one gives up space, those that have had their turn in the same rebooking search again after the rest, and move if they can be collected sooner.
- So a newer parcel may take freed space after an older one has had its turn, even if that leaves the older one stranded.
- A parcel on a running bus can first get off at the next stop that the bus is due at and hasn't left. If the bus is overdue at the parcel's own stop, it's taken to arrive there now.
- A parcel that's stranded on a running bus keeps its space as far as its booked stop, even if that office will be closed. That's the one exception to rule 2, and no time is promised.
- A booked bus that should have left counts as late, and the parcel keeps it for as long as its route still works and either keeps its promise or is sooner than any new one. A parcel that really missed it needs a report that the bus has left, or a replan.
- When a booked parcel that's waiting for an overdue bus needs a new route, that may begin with that bus from that office, at the timetable's times, up to and including the moment when it's due at its next stop. It keeps the usual rules, and is compared as usual. A new or stranded parcel, one that was scanned in after the bus's time and a dispatcher's replan use no overdue bus. Nor does any parcel once that bus has been reported as having left.
- A parcel that loses any of its buses needs a new route, even if the rest of the old one would still connect.
- If a route calls twice at one office, a parcel that's scanned in there goes on by the first of those buses that's still to leave.
- A scan records what happened, at the server's time, so it isn't refused for office hours or handling time. A repeated one changes nothing. Handling time runs from the scan, so scanning a parcel in late can cost it a tight connection.
- If a bus calls at an office before a parcel's booked call there, scanning the parcel on gets 409 `not_booked` until halfway between the previous call's `leaves_at` and the booked one's. That includes a parcel that's already aboard.
- Scanning a parcel onto a late bus doesn't recheck its plan. It keeps its time, even with a connection that it can't make, until something else replans it, such as its next scan off, a dispatcher entering the delay or a late report.
- A report that a bus has left a stop also covers each earlier stop that wasn't reported. It's checked in this order: the last stop or an unknown one gets 400, a withdrawn bus 409 `wrong_status`, a stop that's already left 200 with nothing rebooked, and a time that's too early or too late 409 `wrong_time`.
- A report is too early if it's over 30 minutes before the `leaves_at` that a dispatcher last gave that stop, whatever reports have moved it since, and too late if it's over 12 hours after the present one. Sending a stop's present time again doesn't count as giving one. In a database from before this rule, each stop's time at the upgrade counts as given.
- A report that's over 10 minutes late moves that `leaves_at` and all the bus's later times by the whole difference, and rechecks every parcel on the bus, as a dispatcher's delay does. The stop's own `arrives_at` stays. Any other report moves no time, and replans only the parcels that missed the bus or were carried past.
- A parcel that was booked to board at a stop that's now left has missed the bus, unless its last scan was onto it. It gets a new route from its last scan, or is stranded, and is listed as `missed_bus`.
- A parcel whose last scan was onto the bus, and whose ride was to end at a stop that's now left, is still in the hold, even if it's stranded. It takes space as far as the first stop that isn't left, which becomes its booked stop. It needs a new route, and is always listed, as `carried_past`, even if its time is the same or it stays stranded.
- If what's aboard would then be over the allowance on any stretch, even one that's behind the bus, the whole report gets 409 `already_aboard`. Parcels that missed the bus don't count.
- All of a report's parcels move in one rebooking, and each is listed once, with that departure's id. One that only the delay moves has the cause `departure_change`.
- A stop stays left when its times are changed, and a `left_at` in such a change is ignored. A new departure's may only be null.
- A correction is checked in this order: anyone but a clerk gets 403, a bad weight 400, an unknown parcel 404, a collected or canceled one 409 `wrong_status`, a clerk of the wrong office 409 `not_here`, and the weight that it already has 200. A parcel that was last scanned onto a bus is at no office, even if that bus is withdrawn, so only the office where it was handed in can correct it.
- A correction that fits on every stretch that its parcel holds rechecks no plan, not even that parcel's. No correction replans a stranded parcel, or moves an arrived one's time.
- A heavier parcel keeps a bus that it has yet to board only if it fits beside everything that was booked there before the correction. Otherwise it gets a new route from its last scan, or is stranded, and is planned after those that make way for it, however old it is. If that gives it the plan that it had, it isn't listed. As in any rebooking, one that searches a second time does so after all have had a turn.
- A heavier parcel that's in a bus's hold keeps its space as far as its booked stop. Parcels that have yet to board that bus keep their places, oldest first, if they still fit, and the rest get new routes or are stranded. If what's aboard would be over the allowance on any stretch, the correction gets 409 `already_aboard`, and changes nothing, so the wrong weight stays until something is scanned off or the allowance is raised.
- All the parcels that a correction moves do so in one rebooking, and are listed as `weight_change`, with no departure's id.
- A retry with the same `Idempotency-Key` gets its first reply, which has the weight that the parcel had then.
- An arrival is listed, with the cause `scan`, if its collection time falls on another date in Kenya than the one that the parcel had, or if just one of the two is null. A change within the same date isn't.
- A change to an office moves the collection time of a parcel that has arrived there, unless it's ready already. If the office never opens, the parcel stays `arrived`, with no time.
- An arrived parcel that's scanned in at another office is astray like any other. It's booked from there on the room that's free then, or stranded, and either way it's listed as a rebooking with the time that was withdrawn. A collected or canceled parcel refuses scans.
- A database from before rule 8 is brought up to it at startup. Each parcel that it has as arrived, but last scanned elsewhere, is stranded and listed, for a dispatcher to replan.
- A breakdown or a cancellation withdraws the whole departure for good. If the bus is repaired, add the rest of its run as a new one.
- A parcel in a withdrawn bus is rebooked from the office where it was last scanned onto that bus, though it may be far down the road. Its new time is marked `is_provisional`, and scanning it off at any office replans it from there.
- A departure's name, allowance and times can change, but not its offices. Its allowance can't fall below what's aboard, and the time that it leaves a stop can't be brought forward into the past.
- Departures are within a year of today, weights and allowances are at most 100 tonnes, and a handling time is at most 24 hours.
