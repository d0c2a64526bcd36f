# Germination cabinet programs

An HTTP service that assigns day and night programs to seed testing cabinets, and finds refuge for
their trays when one drifts or fails.
