# A village mesh. The gateway reaches the valley over two long radio links, which drift the most.
router gateway ridge mill school farm clinic

link gateway ridge  base=20 drift=16 floor=8 period=40 down=400..430  # planned maintenance
link gateway mill   base=24 drift=16 floor=8 period=30
link ridge   school base=1.5 drift=1
link mill    school base=3   drift=1.5 period=60
link ridge   farm   base=2   drift=1
link school  farm   base=1   drift=0.5
link school  clinic base=2   drift=0.5
link mill    clinic base=5   drift=4 ceiling=8 period=80
