# Parcels by Connecting Bus

An HTTP service on Postgres that books parcels across connecting buses. SPEC.md has the brief, and NOTES.md has the rules.
