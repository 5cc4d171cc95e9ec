# The imu's interrupts go to core 2.
cores 4

task returns   cost 14 period 20
task ground    cost 8  period 40
task imu       cost 1  period 10 deadline 5 core 2
