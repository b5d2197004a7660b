# Parcels by Connecting Bus

An HTTP service, on Postgres, for the parcel offices of Kenyan bus stations. It books hold space across connecting buses for the earliest arrival. When a bus breaks down, the timetable changes or a bus leaves without a parcel, it rebooks each affected parcel from its last scan, and lists the new collection times. NOTES.md has the rules.

It books up to 14 days (336 hours) ahead. If no route would have a parcel ready by then, a new one is turned away, and any other is stranded, unless it can keep the route that it was promised. Departures can be entered a year ahead.

## Running it
Build it with `stet build`. It listens on 127.0.0.1:8080 (HOST and PORT), and keeps its data in the Postgres that DATABASE_URL names. Any number of copies can share that. To try it on a development database, with Postgres 14 or later installed:

    export ADMIN_TOKEN=$(openssl rand -hex 16)
    kit/bin/with-database tmp/main &

Once it's ready, add three offices and three buses:

    post() { curl -s "127.0.0.1:8080$2" -H "Authorization: Bearer $1" --json "$3"; echo; }
    week=$(printf '"%s":"06:00-22:00",' mon tue wed thu fri sat sun)
    for town in Mombasa Nairobi Kisumu; do
      post $ADMIN_TOKEN /offices '{"name":"'$town'","hours":{'${week%,}'},"handling_minutes":30,"has_storeroom":true}'
    done
    day=$(date -d '+2 days' +%F)
    bus() {
      post $ADMIN_TOKEN /departures '{"bus":"KDA 123A","allowance_grams":50000,"stops":[
        {"office_id":'$1',"leaves_at":"'$day'T'$2':00+03:00"},
        {"office_id":'$3',"arrives_at":"'$day'T'$4':00+03:00"}]}'
    }
    bus 1 07:00 2 13:00; bus 2 14:00 3 19:00; bus 2 16:00 3 21:00

Then have a clerk in Mombasa book a parcel to Kisumu, which is promised for 19:30. When its second bus breaks down, it's rebooked for 21:30.

    post $ADMIN_TOKEN /accounts '{"name":"Amina","role":"clerk","office_id":1}'
    clerk=$(post $ADMIN_TOKEN /accounts/2/token '' | cut -d'"' -f4)
    post $clerk /parcels '{"grams":4500,"destination_id":3}'
    post $ADMIN_TOKEN /departures/2/breakdown ''

## Routes
All but `GET /healthz` need a bearer token. The admin may also do what a dispatcher does.

| Who | Route | Takes, or does |
|-|-|-|
| Clerk | `POST /parcels` | `grams`, `destination_id`. Books it from the clerk's office, or gets 409 `no_route` |
| | `POST /parcels/:id/collect`, `…/cancel` | Hands over, or cancels, a parcel that's at the clerk's office |
| | `POST /parcels/:id/weight` | `grams`. Corrects the weight of a parcel that was handed in at the clerk's office, or is there now (see below) |
| Conductor | `POST /parcels/:id/load` | `departure_id`, `office_id`. Gets 409 `not_booked` for the wrong bus, or at an earlier call than its own § |
| Conductor or dispatcher | `POST /departures/:id/left` † | `stop`, counted from 0. Reports that the bus has left it (see below) |
| Clerk or conductor | `POST /parcels/:id/unload` | `office_id`, which for a clerk is their own. Replans a parcel that's late or astray, even one that had `arrived`. Lists an arrival whose collection date has changed |
| Dispatcher | `POST /offices`, `PUT /offices/:id` † | `name`, `hours`, `handling_minutes`, `has_storeroom`. It's closed on a day that `hours` leaves out |
| | `POST /departures`, `PUT /departures/:id` † | `bus`, `allowance_grams`, and 2 to 100 `stops`, each with `office_id` and `arrives_at`, `leaves_at` or both |
| | `POST /departures/:id/breakdown` †, `…/cancel` † | Withdraws the bus |
| | `POST /parcels/:id/replan` †, `POST /stranded/replan` † | Searches again, as after a missed bus or once a relief bus is added |
| Everyone | `GET /parcels?status&destination_id`, `GET /parcels/:id` | A status is `booked`, `stranded`, `arrived`, `collected` or `canceled`. One parcel also has its `legs` and `scans` |
| | `GET /rebookings?departure_id&destination_id` | Old and new collection times, newest first |
| | `GET /departures/:id/manifest` | Each stop's `unload`, `load` and `ask_dispatcher` ‡ |
| | `GET /offices`, `GET /departures?office_id&since`, `GET /departures/:id` | The timetable. A stop's `left_at` is null until it's reported |
| Admin | `GET /accounts`, `POST /accounts` | `name`, `role` (`clerk`, `conductor`, `dispatcher` or `admin`), and a clerk's `office_id` |
| | `POST /accounts/:id/token`, `DELETE /accounts/:id/token` | Replaces, or revokes, its token. Account 1's is ADMIN_TOKEN, so that gets 409 `token_is_a_setting` |

† These reply with `rebooked`, the parcels whose plans changed. A `collect_at` of null means stranded. A `PUT` that alters only a name, or nothing, rechecks no parcel.

‡ A stranded parcel whose space ends at a stop is in `ask_dispatcher`, and not in `unload`, if that office is closed at the bus's `arrives_at`. The service doesn't choose where such a parcel comes off. Staff do, and scan it off there.

§ If a bus calls at an office more than once, a parcel can't be scanned on until halfway between the previous call's `leaves_at` and its own, whether or not the previous one has been reported as left. **That's a guess from the timetable, and a late scan isn't caught:** a parcel that's scanned on at a later call than its own, or at an earlier one that's running past halfway, gets 200.

A list has up to 100 `items`, and a `next` to pass as `after`. An error has an `error`, and often a `code`. Send an `Idempotency-Key` header to make a change safe to retry.

## Reporting that a bus has left
Reporting is optional, and a bus that nobody reports goes by its timetable. **A report can't be undone,** even by changing the bus's times, so scan parcels on and off first. It covers that stop and any earlier one, and from then on no route boards the bus or gets off it there. Sending it again changes nothing.

| A parcel that | Is listed as | And |
|-|-|-|
| Was to board there, and wasn't scanned on | `missed_bus` | Is replanned from its last scan |
| Was to come off there, and wasn't scanned off | `carried_past` | Takes space to the bus's next stop, and is replanned from the hold |
| Is moved by the delay, if the report is over 10 minutes late | `departure_change` | Is treated as if a dispatcher had entered that delay |

A report gets 409 `wrong_time` if it's over 30 minutes before the `leaves_at` that a dispatcher last gave the stop, or over 12 hours after its present one. So a late bus that makes up time can be reported, though that moves none of its times back. If the parcels that were carried past would overload the bus, it gets 409 `already_aboard`. Scan something off, or have the allowance raised, and send it again.

## Correcting a weight
A parcel that's `booked`, `stranded` or `arrived` can be corrected by a clerk where it was handed in, or where its last scan took it in. Any other clerk gets 409 `not_here`. It keeps its number and its scans, and the reply is the parcel. If the new weight fits, no plan changes, so a stranded parcel still needs a replan.

| If it no longer fits | Then |
|-|-|
| On a bus that it has yet to board, beside all that was booked there | It's replanned from its last scan, or stranded, after any parcels that make way for it |
| On the bus that it's in | Parcels that have yet to board that bus make way, and are replanned or stranded. The oldest keep their places, if they fit |
| Even with only what's aboard | It gets 409 `already_aboard`. Scan something off, or have the allowance raised, and send it again |

Parcels that move are in `GET /rebookings`, as `weight_change`. **Putting the weight back doesn't move them back.** That takes a dispatcher's replan.

## Limits that staff could run into
- **Size:** Departures are within a year of today, and have 2 to 100 stops. A weight or an allowance is at most 100 tonnes, and a handling time at most 24 hours.
- **A refusal leaves no trace.** After a correction gets `already_aboard`, the wrong weight stays, so more can be booked on a bus that's really overloaded. After a report gets it, parcels that the bus left behind are still promised. Scan something off, or have the allowance raised, and send it again.
- **A mistyped weight can strand a parcel,** even someone else's, which the reply doesn't mention. Putting the weight back moves nothing back. That takes a dispatcher's replan.
- **A report can't be undone,** and one that's sent late is taken for a late bus, which can cost parcels their connections. A dispatcher can put the later times back, but not the time that it left.
- **A scan off can't be taken back.** One that's made by mistake can strand a parcel that never left the hold.
- **A parcel can be barred from a bus that's still at the station,** by a report that's sent before it's scanned on, or by a dispatcher's replan once the bus is overdue. Scanning it on then gets `not_booked`.
- **A promise can outlast its chance.** A parcel that's scanned onto a very late bus, or is never loaded, keeps its time and isn't listed until something replans it, such as a scan off, a delay or a report.
- **Renaming a late bus can recheck its parcels,** and strand one whose scan off was missed. That happens if the `PUT` leaves out the `arrives_at` of a stop that was reported late, since that changes it. Send the stops back as they're shown.
- **Which of a bus's calls at an office a scan is for is a guess** from the timetable. A parcel that's scanned on at a later call than its own, or at an earlier one that's running very late, isn't caught.
- **A parcel in a broken bus can be on another bus's manifest,** with no warning, though it may be far down the road. Only the parcel and its rebooking say `is_provisional`.
- **A parcel isn't replanned to get off a bus that's already standing at a stop,** even if another bus from there would deliver it. Staff have to think of scanning it off.
- **A parcel that's been left past midnight with no storeroom** can still be booked on that day's bus, and then isn't stranded for staff to secure.
- **Freed space doesn't always go to the oldest parcel.** If it's freed after that one's turn in a rebooking, a newer parcel may take it and leave the older one stranded. In the same way, a corrected parcel may keep a connection that another needed, if that one's way there was only freed after its turn.
- **One large change holds up every counter,** since changes take turns. If over a dozen are waiting, reads of a parcel, a departure or a manifest wait too. A change that plans for over a minute, or needs over 2 GiB, is rolled back.

## What's proved, and what isn't
The proofs take what the planner is given as true: the timetable, the offices' present and past hours, the free space, and each parcel's weight, plan and last scan. They stop at the SQL that reads and saves those. They don't rule out a panic, which fails the request and rolls it back.

The planner goes by the timetable, so it knows of no delay or missed bus that nobody has entered or reported. It takes a bus that's overdue at a parcel's stop to arrive there now. A parcel is "aboard" from where it was last scanned on as far as its booked stop, even on stretches that are behind the bus.

**Proved,** of each route that's found or rechecked:
- It has room on every stretch.
- The parcel goes on and off buses only at open offices, with the whole handling time between. Each second counts as handling exactly if the office was open then, by the hours that it had at the time.
- The parcel is only booked to wait past midnight at an office with a storeroom. One that's already been left past midnight at an office with none can still be booked on that day's bus.
- The route starts from the office and time of the last scan. A parcel that's aboard stays on until the next stop that its bus is due at.
- The parcel doesn't get on or off a bus at a stop that the bus is reported to have left.
- A new route has the parcel ready within 336 hours. Only the route that it was already promised can be later.
- A new route boards no bus that should have left, except the one that the parcel was booked on and waiting for. The parcel has to have been scanned in there in time, and that bus can't be overdue at its next stop.

**Proved,** of a rebooking, which is also how a new parcel is planned:
- A parcel keeps a plan that still works and is no later than promised. If its plan has only become later, it's neither stranded nor given one that's later still. Neither holds if one of its stretches is overbooked, or in a dispatcher's replan.
- Any parcel that doesn't keep its plan gets the soonest collection that the remaining room allows, by a new route or its promised one. It's only stranded if there's none.
- That's also the earliest arrival, if the parcel is ready within the 336 hours and isn't at its destination already, and no change of hours there is dated in the future.
- A stranded parcel keeps only the bus that it's in, as far as its booked stop. Moving that stop on when the bus leaves it is only tested.
- No stretch is left over its allowance. Every gram of the old plans is given back, and only the new plans take space.
- It's refused exactly when what's aboard doesn't fit, and it never runs forever.
- It asks for at most the next 336 hours of buses, besides those that its parcels hold. If it settles for fewer, no later bus could have beaten a route that it searched for. The plans that it passes on to be saved are the ones that it made last.

**Proved,** of a correction:
- It adds, changes and removes no scan.
- Sharing out the room leaves no stretch over its allowance, and takes no parcel off the bus that it's in. It's refused exactly when what's aboard doesn't fit.
- A parcel only loses its plan if one of its own stretches is overbooked, and its route doesn't fit in the room that's left. For the parcel that's last in line, it's enough that a bus that it has yet to board is overbooked.
- The parcel that's last in line can only crowd others off the bus that it's already in. It only keeps a bus that it has yet to board if it fits beside all that was booked there.

That the corrected parcel is last in line, and searches for its new route after those that make way, is only tested.

**Checked by the database,** on every change: no stretch is over its allowance, a parcel's bookings all have its weight, a withdrawn bus has no bookings, and an `arrived` parcel was last scanned in at its destination. Whenever a stop is reported or changed, it also checks that no parcel is booked on or off there if it's left, and that its `left_at` stays.

**Only tested:**
- Finding the parcels that a change affects, that a new name affects none, the order in which they move, which of them stay on a bus that has shrunk, and the choice among equally early routes.
- Deciding that a parcel is waiting for its bus. A new or stranded one isn't, nor is one whose first bus was withdrawn, nor any in a dispatcher's replan.
- A report's checks, that it takes effect once, its delay, finding the parcels that missed the bus or were carried past, the space that those take, and their causes.
- A correction's checks, finding the parcels on its overbooked stretches, that the oldest keep their places, and that only those that lose theirs are replanned.
- Listing each new collection date, including an arrival's.
- Recording an office's old hours when they're changed.
- Reading what the planner is given, with every bus that it asked for and no more, and saving its plans.
- Refusing a departure that's over 366 days ahead.
- Scans, which call they're taken for and the space that they release, handing over, an arrived parcel's time, manifests, replies, roles, and races and retries.

Two sets of random tests go through the server. src/model_run.tests compares each booking, refusal, report, correction, rebooking and stranding with a model that tries every route, and checks that scans along a plan never rebook it. src/busy_days.tests checks the rules against the tables after each request, with hours that differ from day to day, and that each new collection date is listed. src/past_hours.tests changes an office's hours at random under waiting and arrived parcels. src/distant_buses.tests fails if planning reads the rest of the year's buses.

## Size
Changes take turns. With 100 offices and 15,000 departures over a month, a booking took about 0.1 s, and a breakdown with 300 parcels under 1 s. The slowest case, moving 200 parcels to a bus that's nearly 14 days away, took 2 to 3 s. test/national_network.py measures these, with DAYS=30.

A search that finds nothing reads 14 days of buses, however many more are entered. With a year of those departures, a refused booking took 0.4 s, and a breakdown that stranded 300 parcels 0.6 s, against 0.5 s with only 15 days. Moving 300 parcels to the last bus that could be booked took 3 s. slow/long_timetable.py measures these, on the program that `stet build` writes.

The largest report, which carried 250 parcels past 98 stops and left 50 behind, took 6 s, or 8 s with a year entered. test/largest_report.py measures it.

A correction that crowded 99 parcels off a bus with 100 stops took 1.3 s, or 11 s with 999. test/largest_correction.py measures the first.

A rebooking reads the hours that offices have had since its parcels' earliest scan. After 5,000 changes of hours under 100 waiting parcels, one more took 0.02 s. test/many_hours.py measures that with 500.

## The code
In src/, hours, timetable, search, journeys and replanning are the planner, which uses no database. bookings joins it to the tables in database, look_ahead decides how much of the timetable that reads, and access says who may change them. The other modules are mostly routes.
