# The buffer has 100,000 times, of 4,096 channels, of 64 antennas, of 8 bytes: about 210 GB.
array vis start=0 element=8 time=100000 channel=4096 antenna=64

slice core      of=vis  antenna=:48
slice outer     of=vis  antenna=48:
slice hydrogen  of=vis  channel=2700:2740
slice snapshots of=core time=3::7 channel=:2048  # every 7th time, from time 3

job capture     writes=vis
job flag_core   reads=core  writes=core
job flag_outer  reads=outer writes=outer
job quick_look  reads=snapshots
job line_search reads=hydrogen
