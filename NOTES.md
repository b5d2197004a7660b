# Notes

## Open questions
- **Where is a parcel whose bus broke down with it aboard?** The spec says to replan from the last scan, so it's rebooked from the office where it was last scanned onto that bus, though it may be far down the road. Its new time is marked `is_provisional`, and scanning it off at any office replans it from there.
- **What is "overnight"?** Here, any wait at an office that passes midnight in Kenya, even if the office never closes. A parcel that stays in a bus's hold isn't waiting at an office.
- **What if a parcel is already at an office with no storeroom, and no bus can take it today?** No overnight wait is booked. It's listed as stranded, for staff to secure and to replan later.
- **Do offices close for lunch or for holidays?** Here an office has one opening for each weekday, somewhere between 00:00 and 24:00.

## Rules that must always hold
1. The grams booked on a bus never exceed its allowance on any stretch of road.
2. A parcel is only booked on or off a bus at an open office, with enough handling time in between.
3. A parcel is only booked to wait overnight at an office with a storeroom.
4. A parcel is booked for the earliest arrival that those rules allow, and is only turned away if there's none.
5. Replanning starts at the last scan, and releases all the space that the parcel no longer needs.
6. After a breakdown, no parcel is left booked on that bus. Each is listed with its new collection time, or as stranded.
7. Only clerks book parcels, only dispatchers change departures and offices, and only conductors scan a parcel onto a bus.
