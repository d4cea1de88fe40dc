source undulator at=0          low=-50   high=50   misalignment=100 slope_low=-300 slope_high=300
slit   mask      at=12_000_000 low=-900  high=900  misalignment=100 outer_low=-6000 outer_high=6000 margin=2000
slit   pipe      at=18_000_000 low=-4000 high=4000 misalignment=500
slit   jaws      at=27_000_000 low=-3000 high=1000 misalignment=50  outer_low=-5000 outer_high=4500 margin=2000
stop   dump      at=40_000_000 low=-6000 high=4000 misalignment=250 margin=2000
