# Parcels by Connecting Bus

This is an HTTP service for the parcel offices of Kenyan bus stations. A clerk enters a parcel's weight and destination, and the service books hold space across connecting buses for the earliest arrival. Dispatchers keep the timetable and the offices' hours, and conductors scan parcels on and off.

When a bus breaks down, the timetable changes or a bus leaves without a parcel, the service rebooks each affected parcel from its last scan, and lists the new collection times. A parcel that's left with no route is "stranded" until a dispatcher replans it. NOTES.md has the exact rules.

## Running it
The service listens on 127.0.0.1:8080, unless HOST or PORT is set. It keeps its data in the Postgres that DATABASE_URL names, which any number of copies can share. The first admin's token is ADMIN_TOKEN.

To try it, you need Postgres 14 or later, bash, curl and GNU date. These lines build it, start it on a new development database, and wait until it's ready:

    stet build
    export ADMIN_TOKEN=$(openssl rand -hex 16)
    kit/bin/with-database tmp/main &
    until curl -sf -o /dev/null 127.0.0.1:8080/healthz; do sleep 1; done

Next, add three offices and three buses:

    post() { curl -s "127.0.0.1:8080$2" -H "Authorization: Bearer $1" --json "$3"; echo; }
    week=$(printf '"%s":"06:00-22:00",' mon tue wed thu fri sat sun)
    for town in Mombasa Nairobi Kisumu; do
      post $ADMIN_TOKEN /offices '{"name":"'$town'","hours":{'${week%,}'},"handling_minutes":30,"has_storeroom":true}'
    done
    day=$(date -d '+2 days' +%F)
    bus() {
      post $ADMIN_TOKEN /departures '{"bus":"KDA 123A","allowance_grams":50000,"stops":[
        {"office_id":'$1',"leaves_at":"'$day'T'$2':00+03:00"},
        {"office_id":'$3',"arrives_at":"'$day'T'$4':00+03:00"}]}'
    }
    bus 1 07:00 2 13:00; bus 2 14:00 3 19:00; bus 2 16:00 3 21:00

Then have a clerk in Mombasa book a parcel to Kisumu, which is promised for 19:30. When its second bus breaks down, it's rebooked for 21:30.

    post $ADMIN_TOKEN /accounts '{"name":"Amina","role":"clerk","office_id":1}'
    clerk=$(post $ADMIN_TOKEN /accounts/2/token '' | cut -d'"' -f4)
    post $clerk /parcels '{"grams":4500,"destination_id":3}'
    post $ADMIN_TOKEN /departures/2/breakdown ''

Stop it with `kill %1`. To run the tests and the proofs, use `stet test --scripts` and `stet prove`.

## Routes
Every route but `GET /healthz` needs a bearer token. The admin may also do what a dispatcher does.

| Who | Route | What it does |
|-|-|-|
| Clerk | `POST /parcels` | Books `grams` from the clerk's office to `destination_id`, or gets 409 `no_route`. |
| | `POST /parcels/:id/collect`, `…/cancel` | Hands over, or cancels, a parcel that's at the clerk's office. |
| | `POST /parcels/:id/weight` | Corrects a parcel's weight to `grams`. |
| Conductor | `POST /parcels/:id/load` | Scans a parcel onto `departure_id` at `office_id`, or gets 409 `not_booked`. |
| Conductor or dispatcher | `POST /departures/:id/left` | Reports that the bus has left `stop`, which is counted from 0. |
| Clerk or conductor | `POST /parcels/:id/unload` | Scans a parcel in at `office_id`, which for a clerk is their own, and replans it if it's late or astray. |
| Dispatcher | `POST /offices`, `PUT /offices/:id` | Sets an office's `name`, `hours`, `handling_minutes` and `has_storeroom`. It's closed on a day that `hours` leaves out. |
| | `POST /departures`, `PUT /departures/:id` | Sets a departure's `bus`, `allowance_grams` and `stops`. Each stop has an `office_id`, and `arrives_at`, `leaves_at` or both. |
| | `POST /departures/:id/breakdown`, `…/cancel` | Withdraws the bus. |
| | `POST /parcels/:id/replan`, `POST /stranded/replan` | Searches again, as after a missed bus or once a relief bus is added. |
| Everyone | `GET /parcels?status&destination_id`, `GET /parcels/:id` | Lists parcels, or shows one with its `legs` and `scans`. A status is `booked`, `stranded`, `arrived`, `collected` or `canceled`. |
| | `GET /rebookings?departure_id&destination_id` | Lists old and new collection times, newest first. |
| | `GET /departures/:id/manifest` | Shows what to `unload` and `load` at each stop. |
| | `GET /offices`, `GET /departures?office_id&since`, `GET /departures/:id` | Shows the timetable. A stop's `left_at` is null until it's reported. |
| Admin | `GET /accounts`, `POST /accounts` | Lists or adds accounts. Each has a `name` and a `role` (`clerk`, `conductor`, `dispatcher` or `admin`), and a clerk has an `office_id`. |
| | `POST /accounts/:id/token`, `DELETE /accounts/:id/token` | Replaces, or revokes, an account's token. Account 1's is ADMIN_TOKEN, so that gets 409 `token_is_a_setting`. |

A `PUT`, a withdrawal, a replan and a report each reply with `rebooked`, the parcels whose plans changed. A `collect_at` of null there means that the parcel is stranded.

A list has up to 100 `items`, and a `next` to pass as `after`. An error has an `error`, and often a `code`. To make a change safe to retry, send an `Idempotency-Key` header. A retry then gets the first reply, even if things have changed since.

### Reporting that a bus has left
Reporting is optional, and a bus that nobody reports goes by its timetable. A report covers that stop and any earlier one, so scan parcels on and off first. A parcel that should have boarded is replanned, and listed as `missed_bus`. One that should have come off is replanned from the hold, as `carried_past`. A late report also delays the bus, and a parcel that this moves is listed as `departure_change`.

### Correcting a weight
A clerk can correct a parcel where it was handed in, or where its last scan took it in. It keeps its number and its scans, and the reply is the parcel. If it no longer fits on a bus that it has yet to board, it's replanned or stranded. If it no longer fits on the bus that it's in, parcels that have yet to board make way. Those that move are listed as `weight_change`.

### Reading a manifest
If a stranded parcel's space ends at an office that's closed at the bus's `arrives_at`, the manifest has it under `ask_dispatcher`, and not under `unload`. Staff choose where it comes off, and scan it off there.

## Limits that staff could run into
- **Parcels are only booked 14 days ahead.** Departures are within a year of today, and have 2 to 100 stops. A weight or an allowance is at most 100 tonnes, and a handling time at most 24 hours.
- **A refusal leaves no trace.** After a correction gets `already_aboard`, the wrong weight stays, so more can be booked on a bus that's really overloaded. After a report gets it, parcels that the bus left behind are still promised. Scan something off, or have the allowance raised, and send it again.
- **A mistyped weight can strand a parcel,** even someone else's, which the reply doesn't mention. Putting the weight back moves nothing back. That takes a dispatcher's replan.
- **A report can't be undone,** and one that's sent late is taken for a late bus, which can cost parcels their connections. A dispatcher can put the later times back, but not the time that it left.
- **A scan off can't be taken back.** One that's made by mistake can strand a parcel that never left the hold.
- **A parcel can be barred from a bus that's still at the station,** by a report that's sent before it's scanned on, or by a dispatcher's replan once the bus is overdue. Scanning it on then gets `not_booked`.
- **A promise can outlast its chance.** A parcel that's scanned onto a very late bus, or is never loaded, keeps its time and isn't listed until something replans it, such as a scan off, a delay or a report.
- **Renaming a late bus can recheck its parcels,** and strand one whose scan off was missed. That happens if the `PUT` leaves out the `arrives_at` of a stop that was reported late, since that changes it. Send the stops back as they're shown.
- **Which of a bus's calls at an office a scan is for is a guess** from the timetable. A parcel that's scanned on at a later call than its own, or at an earlier one that's running very late, isn't caught.
- **A parcel in a broken bus can be on another bus's manifest,** with no warning, though it may be far down the road. Only the parcel and its rebooking say `is_provisional`.
- **A parcel isn't replanned to get off a bus that's already standing at a stop,** even if another bus from there would deliver it. Staff have to think of scanning it off.
- **A parcel that's been left past midnight with no storeroom** can still be booked on that day's bus, and then isn't stranded for staff to secure.
- **Freed space doesn't always go to the oldest parcel.** If it's freed after that one's turn in a rebooking, a newer parcel may take it and leave the older one stranded. In the same way, a corrected parcel may keep a connection that another needed, if that one's way there was only freed after its turn.
- **One large change holds up every counter,** since changes take turns. If over a dozen are waiting, reads of a parcel, a departure or a manifest wait too. A change that plans for over a minute, or needs over 2 GiB, is rolled back.

## What's proved, and what isn't
The proofs take what the planner is given as true: the timetable, the offices' present and past hours, the free space, and each parcel's weight, plan, last scan and reason for being rebooked. They stop at the SQL that reads and saves those. They don't rule out a panic, which fails the request and rolls it back.

The planner goes by the timetable, so it knows of no delay or missed bus that nobody has entered or reported. It takes a bus that's overdue at a parcel's stop to arrive there now. A parcel is "aboard" from where it was last scanned on as far as its booked stop, even on stretches that are behind the bus.

**Proved,** of each route that's found or rechecked:
- It has room on every stretch.
- The parcel goes on and off buses only at open offices, with the whole handling time between. Each second counts as handling exactly if the office was open then, by the hours that it had at the time.
- The parcel is only booked to wait past midnight at an office with a storeroom. One that's already been left past midnight at an office with none can still be booked on that day's bus.
- The route starts from the office and time of the last scan. A parcel that's aboard stays on until the next stop that its bus is due at.
- The parcel doesn't get on or off a bus at a stop that the bus is reported to have left.
- A new route has the parcel ready within 336 hours. Only the route that it was already promised can be later.
- A new route boards no bus that should have left, except the one that the parcel was booked on and waiting for. The parcel has to have been scanned in there in time, and that bus can't be overdue at its next stop. A dispatcher's replan has no such exception.

**Proved,** of a rebooking, which is also how a new parcel is planned:
- A parcel keeps a plan that still works and is no later than promised. If its plan has only become later, it's neither stranded nor given one that's later still. Neither holds if one of its stretches is overbooked, or if its promise has been withdrawn, as it is by a dispatcher's replan, a lost bus, being carried past or a weight that no longer fits.
- Any parcel that doesn't keep its plan gets the soonest collection that the remaining room allows, by a new route or its promised one. It's only stranded if there's none.
- That's also the earliest arrival, if the parcel is ready within the 336 hours and isn't at its destination already, and no change of hours there is dated in the future.
- A stranded parcel keeps only the bus that it's in, as far as its booked stop. Moving that stop on when the bus leaves it is only tested.
- No stretch is left over its allowance. Every gram of the old plans is given back, and only the new plans take space.
- It's refused exactly when what's aboard doesn't fit, and it never runs forever.
- It asks for at most the next 336 hours of buses, besides those that its parcels hold. If it settles for fewer, no later bus could have beaten a route that it searched for. The plans that it passes on to be saved are the ones that it made last.

**Proved,** of a correction:
- It adds, changes and removes no scan.
- Sharing out the room leaves no stretch over its allowance, and takes no parcel off the bus that it's in. It's refused exactly when what's aboard doesn't fit.
- A parcel only loses its plan if one of its own stretches is overbooked, and its route doesn't fit in the room that's left. For the corrected parcel, it's enough that a bus that it has yet to board is overbooked.
- The corrected parcel can only crowd others off the bus that it's already in. It only keeps a bus that it has yet to board if it fits beside all that was booked there.

That the corrected parcel is last in line when the room is shared out is checked on every call. That it searches for its new route after those that make way is only tested.

**Checked by the database,** on every change: no stretch is over its allowance, a parcel's bookings all have its weight, a withdrawn bus has no bookings, and an `arrived` parcel was last scanned in at its destination. Whenever a stop is reported or changed, it also checks that no parcel is booked on or off there if it's left, and that its `left_at` stays.

**Only tested** are these jobs:
- Finding the parcels that a change affects and why, that a new name affects none, the order in which they move, which of them stay on a bus that has shrunk, and the choice among equally early routes.
- Deciding that a parcel is waiting for its bus. A new or stranded one isn't, nor is one whose first bus was withdrawn.
- A report's checks, that it takes effect once, its delay, finding the parcels that missed the bus or were carried past, the space that those take, and their causes.
- A correction's checks, finding the parcels on its overbooked stretches, that the oldest keep their places, and that only those that lose theirs are replanned.
- Listing each new collection date, including an arrival's.
- Recording an office's old hours when they're changed.
- Reading what the planner is given, with every bus that it asked for and no more, and saving its plans.
- Refusing a departure that's over 366 days ahead.
- Scans, which call they're taken for and the space that they release, handing over, an arrived parcel's time, manifests, replies, roles, and races and retries.

Random tests also go through the whole server:
- src/model_run.tests compares each booking, refusal, report, correction, rebooking and stranding with a model that tries every route. Its tests are in src/earliest_routes.tests and the three src/random_*.tests files. One of them checks that scans along a plan never rebook it.
- src/busy_days.tests checks the rules against the tables after each request, with hours that differ from day to day, and that each new collection date is listed.
- src/past_hours.tests changes an office's hours under waiting and arrived parcels.

## Speed
These times are for the program that `stet build` writes. The national timetable has 100 offices, and 500 departures a day. A search reads at most 14 days of buses, however many more are entered.

| Change | Time | Measured by |
|-|-|-|
| A booking, with a month of that timetable | 0.1 s | test/national_network.py, with DAYS=30 |
| A booking that's refused, with a year of it | 0.4 s | slow/long_timetable.py |
| A breakdown that strands 300 parcels, with a year of it | 0.6 s | slow/long_timetable.py |
| A breakdown that moves 300 parcels to a bus that's nearly 14 days away | 3 s | slow/long_timetable.py |
| A report that carries 250 parcels past 98 stops | 5 s | test/largest_report.py |
| A correction that crowds 99 parcels off a bus with 100 stops | 1 s | test/largest_correction.py |
| A change of hours under 100 waiting parcels, after 500 others | 0.01 s | test/many_hours.py |

The time grows with the number of parcels. A correction or a breakdown that moved 1,000 off a bus with 100 stops took 11 to 13 s.

## The code
The program is in src/, in three layers.
- **The planner** uses no database. It's hours, timetable, search, journeys and replanning. A table in standings says why a parcel is being rebooked and what it may keep, and look_ahead decides how much of the timetable is needed.
- **The stored data** has its tables in database, and access says who may change them. The modules parcels, scans and bookings have what the routes share. To rebook parcels, rerouting runs the planner, and plan_store reads its input and saves its plans.
- **The routes** are in the other modules that main lists.

The tests' shared helpers are in src/stations.tests, src/monday.tests and src/tuesday.tests, and the scripts' are in test/harness.py.
