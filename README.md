# Veteran's Skills Interview

An HTTP service that asks veterans about the duties they performed, turns the answers into civilian
skills, and finds short training routes to suitable jobs.
