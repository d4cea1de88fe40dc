# The vertical plane, in micrometers.
source undulator at=0          low=-50   high=50   misalignment=100
slit   mask      at=12_000_000 low=-900  high=900  misalignment=100
slit   pipe      at=18_000_000 low=-4000 high=4000 misalignment=500
slit   jaws      at=27_000_000 low=-3000 high=1000 misalignment=50
screen sample    at=35_000_000
stop   dump      at=40_000_000 low=-6000 high=4000 misalignment=250 margin=2000
