# A small mill engine with one double-acting cylinder, and four machines.
boiler    water=150ml burner=170W pressure=2bar
cylinder  bore=12mm stroke=16mm
flywheel  mass=350g diameter=90mm friction=6mNm
governor  speed=900rpm throttle=1.2mm

machine hammer  action=hammer torque=60mNm drive=10mm pulley=40mm grip=5N mass=60g
machine saw     action=saw    torque=40mNm drive=14mm pulley=28mm grip=5N mass=80g
machine grinder action=steady torque=4mNm  drive=20mm pulley=16mm grip=1N mass=120g
machine press   action=press  torque=90mNm drive=10mm pulley=50mm grip=3N mass=900g

valve short  cutoff=15% lead=4deg
valve early  cutoff=35% lead=4deg
valve half   cutoff=50% lead=4deg
valve late   cutoff=70% lead=4deg
valve full   cutoff=95% compression=0%

run 5s
run 10s hammer
run 10s hammer saw
run 30s hammer saw grinder press
run 5s  grinder
