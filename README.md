# Shared Corners and Footpaths

An HTTP service for a community map, which keeps its data in Postgres. SPEC.md says what it's for.
