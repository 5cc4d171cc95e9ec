# Each core has a quarter of its time to spare, so deskew needs all three: run with --pieces 3.
cores 3
migration 1

task returns   cost 15 period 20
task ground    cost 15 period 20
task clusters  cost 15 period 20
task deskew    cost 12 period 20
