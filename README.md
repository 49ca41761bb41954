# Deed call search

An HTTP service on Postgres that stores the courses of recorded deeds, and searches them by bearing and distance.
