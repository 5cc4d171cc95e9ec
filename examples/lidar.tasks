# A lidar's processing tasks, with times in milliseconds. They need under three cores in all, but
# no way of dealing them out whole fits on three.
cores 3
migration 1

task returns   cost 14 period 20
task ground    cost 26 period 40
task clusters  cost 25 period 40
task tracking  cost 22 period 40
task imu       cost 1  period 10 deadline 5
