# The buffer has 100,000 times, of 4,096 channels, of 64 antennas, of 8 bytes: about 210 GB.
view all       start=0       time=100000*2097152 channel=4096*512 antenna=64*8 byte=8*1
view core      start=0       time=100000*2097152 channel=4096*512 antenna=48*8 byte=8*1
view outer     start=384     time=100000*2097152 channel=4096*512 antenna=16*8 byte=8*1
view hydrogen  start=1382400 time=100000*2097152 channel=40*512   antenna=64*8 byte=8*1
view snapshots start=6291456 time=14285*14680064 channel=2048*512 antenna=48*8 byte=8*1

job capture     writes=all
job flag_core   reads=core  writes=core
job flag_outer  reads=outer writes=outer
job quick_look  reads=snapshots
job line_search reads=hydrogen
