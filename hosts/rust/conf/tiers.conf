[tier free]
rate = 10/s

[tier gold]
rate = 500/s
