# Notes

## Rules that must always hold
1. The grams booked on a bus never exceed its allowance on any stretch of road, counting parcels that were carried past their stop.
2. A parcel is only booked on or off a bus at an open office, with enough handling time in between. The one exception is a parcel that's stranded on a running bus. It keeps its space as far as its booked stop, even if that office will be closed, and is promised no time.
3. A manifest never tells a conductor to unload a stranded parcel at an office that's closed when the bus is due.
4. Time when an office was shut never counts as handling, and time when it was open always does.
5. A parcel is only booked to wait overnight at an office with a storeroom.
6. A parcel is booked for the earliest arrival that those rules allow, and is only turned away or stranded if no route has it ready within 14 days.
7. A parcel that hasn't been collected or canceled is always planned from its last scan, whatever scans came before. Replanning releases all the space that it no longer needs.
8. A breakdown is recorded however far ahead the timetable is entered, and leaves no parcel booked on that bus. Each is listed with its new collection time, or as stranded.
9. Whenever a parcel's collection date changes, it's listed with its new time, unless it was canceled.
10. A parcel is only shown as arrived, and only handed over, when it was last scanned in at its destination.
11. A new route never uses a bus that should have left, except the one that the parcel was booked on and waiting for.
12. Once a bus has left a stop, no parcel is booked to wait for it there, or to come off there, whatever the timetable says. The report takes effect once, however often it's sent.
13. A parcel has one weight, wherever it's shown or counted. Correcting that never changes where or when it was last scanned.
14. A corrected parcel never takes another's place on a bus that it has yet to board, with one exception. It has its turn after those that make way for it, however old it is, but before any of them searches a second time. So it may have taken a place that one of those could only reach on its second search.
15. Changing a name never changes a parcel's plan.
16. Only clerks book parcels, only dispatchers and the admin change departures and offices, and only conductors scan a parcel onto a bus. The one change that a conductor can make to a departure is to report that it has left a stop.

## Other rules

### Offices
- An office has one opening for each weekday, somewhere between 00:00 and 24:00, with no lunch breaks or holidays. At its closing time it's already closed.
- Each office has its own handling time, and a new one applies to parcels that are already there.
- Handling and collection go by the hours that the office had, or will have, at each moment. Whether it's open for a bus goes by its present hours, even if the bus is overdue.
- "Overnight" is any wait at an office that passes midnight in Kenya, even if the office never closes. A parcel in a bus's hold isn't waiting at an office. One that's at an office with no storeroom, and that no bus can take today, is stranded, for staff to secure.
- The rules for a transfer also apply where a parcel is handed in, and at its destination. It can be collected once it has been handled there, which with no storeroom has to be planned for the same day. A clerk may hand it over sooner.

### Departures
- A departure's name, allowance and times can change, but not its offices. Its allowance can't fall below what's aboard, and the time that it leaves a stop can't be brought forward into the past.
- A breakdown or a cancellation withdraws the whole departure for good. If the bus is repaired, the rest of its run is added as a new one.

### Choosing a route
- A new route has to have the parcel ready within 336 hours, inclusive, of the moment of planning. That limit isn't put on its own promised route, except in a dispatcher's replan, or on an arrived parcel's time.
- Of equally early routes, the one with the fewest buses is booked, and then the one with the fewest stretches. A new parcel with no route isn't saved.
- A parcel on a running bus can first get off at the next stop that the bus is due at and hasn't left. If the bus is overdue at the parcel's own stop, it's taken to arrive there now.
- A parcel in a withdrawn bus is planned from the office where it was last scanned onto that bus. Its time is marked `is_provisional` until its next scan.
- A booked bus that should have left counts as late until it's reported as having left. The parcel keeps it for as long as its route still works, and either keeps its promise or is sooner than any new one. A new route for a parcel that's waiting for that bus may begin with it too, at the timetable's times and by the usual rules, up to and including the moment when it's due at its next stop. A new or stranded parcel, one that was scanned in after the bus's time and a dispatcher's replan use no overdue bus.

### Rebooking
- A plan stands while it keeps the rules and is no later than promised. A new bus, or freed space, moves nothing by itself.
- A change to a departure rechecks every parcel on it. A change to an office rechecks a booked parcel only if it's planned from a wait there, or has yet to get on or off there. Neither rechecks any if it alters only a name, or nothing.
- A parcel stays stranded until a dispatcher replans it, or it's scanned in at another office. If it's on a running bus, it's also replanned when that bus is changed or delayed, when an office on the part that it keeps is changed, or when it's carried past its stop.
- When several parcels have to move, the oldest goes first, and none takes the space of a parcel whose plan stands. If one gives up space, those that have had their turn search a second time after the rest, and move if they can be collected sooner.
- A parcel whose plan has only become later holds its space until its turn. One that loses any of its buses needs a new route, but it too holds the rest of its space until its turn, if that still connects.

### Scans and arrivals
- A scan records what happened, at the server's time, so it isn't refused for office hours or handling time. A repeated one changes nothing, and a collected or canceled parcel refuses scans. Handling runs from the scan, so scanning a parcel in late can cost it a tight connection.
- If a route calls twice at one office, a parcel that's scanned in there goes on by the first of those buses that's still to leave.
- If a bus calls at an office before a parcel's booked call there, scanning the parcel on gets 409 `not_booked` until halfway between those two calls' `leaves_at`, even if it's already aboard. Halfway goes by the stops' present times, which a late report moves, and not by whether the earlier call is marked as left.
- An arrival is listed, with the cause `scan`, if its collection time falls on another date in Kenya than the one that the parcel had, or if just one of the two is null.
- A change to an office moves the collection time of a parcel that has arrived there, unless it's ready already. If the office never opens, the parcel stays `arrived`, with no time.
- An arrived parcel that's scanned in at another office is booked from there on the room that's free then, or stranded. Either way it's listed, with the time that was withdrawn.

### Reports that a bus has left
- A report is checked in this order: the last stop or an unknown one gets 400, a withdrawn bus 409 `wrong_status`, a stop that's already left 200 with nothing rebooked, and a time that's too early or too late 409 `wrong_time`.
- It's too early if it's over 30 minutes before the `leaves_at` that a dispatcher last gave the stop, whatever reports have moved that since, and too late if it's over 12 hours after the present one. Sending a stop's present time again doesn't count as giving one.
- One that's over 10 minutes late moves that `leaves_at` and all the bus's later times by the whole difference, and rechecks every parcel on the bus. The stop's own `arrives_at` stays. Any other report moves no time, and replans only the parcels that missed the bus or were carried past.
- The last scan decides which those are. A parcel that was to board at a stop that's now left has missed the bus, unless its last scan was onto it. If it was, and its ride was to end at such a stop, it's carried past, even if it's stranded. The first stop that isn't left becomes its booked stop, it needs a new route, and it's listed even if its time is the same or it stays stranded.
- If what's aboard would then be over the allowance on any stretch, even one that's behind the bus, the whole report gets 409 `already_aboard`. Otherwise all of its parcels move in one rebooking, and each is listed once, with that departure's id.
- A stop stays left when its times are changed, and a `left_at` in such a change is ignored. A new departure's may only be null.

### Corrections of weight
- A correction is checked in this order: anyone but a clerk gets 403, a bad weight 400, an unknown parcel 404, a collected or canceled one 409 `wrong_status`, a clerk of the wrong office 409 `not_here`, and the weight that it already has 200. A parcel that was last scanned onto a bus is at no office, even if that bus is withdrawn.
- One that fits on every stretch that its parcel holds rechecks no plan, not even that parcel's. None replans a stranded parcel, or moves an arrived one's time.
- A heavier parcel keeps a bus that it has yet to board only if it fits beside everything that was booked there before. In the hold, it keeps its space as far as its booked stop, and parcels that have yet to board keep their places, oldest first, if they still fit. If what's aboard would be over the allowance on any stretch, the correction gets 409 `already_aboard`.
- The parcels that lose a place move in one rebooking, and are listed with no departure's id. If that gives the corrected parcel the plan that it had, it isn't listed.

### Older databases
- Where a database didn't yet keep them, an office's hours at the upgrade are taken to have always applied, and a stop's time at the upgrade counts as given by a dispatcher.
- A parcel that's stored as arrived, but was last scanned elsewhere, is stranded and listed at the upgrade, for a dispatcher to replan.
