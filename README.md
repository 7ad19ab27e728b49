# Field Keys for One Place

An HTTP service on Postgres that follows linked identification keys down to species, and prunes them into a short key for one reserve.
