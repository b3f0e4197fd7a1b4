# The engine of examples/mill.txt, through a quarter of an hour with twelve valve settings.
boiler    water=250ml burner=170W pressure=2bar
cylinder  bore=12mm stroke=16mm
flywheel  mass=350g diameter=90mm friction=6mNm
governor  speed=900rpm throttle=1.2mm

machine hammer  action=hammer torque=60mNm drive=10mm pulley=40mm grip=5N mass=60g
machine saw     action=saw    torque=40mNm drive=14mm pulley=28mm grip=5N mass=80g
machine grinder action=steady torque=4mNm  drive=20mm pulley=16mm grip=1N mass=120g
machine press   action=press  torque=90mNm drive=10mm pulley=50mm grip=3N mass=900g

valve c30      cutoff=30%
valve c30-lead cutoff=30% lead=4deg
valve c40      cutoff=40%
valve c40-lead cutoff=40% lead=4deg
valve c50      cutoff=50%
valve c50-lead cutoff=50% lead=4deg
valve c60      cutoff=60%
valve c60-lead cutoff=60% lead=4deg
valve c70      cutoff=70%
valve c70-lead cutoff=70% lead=4deg
valve c80      cutoff=80%
valve c80-lead cutoff=80% lead=4deg

run 3min
run 3min hammer
run 3min hammer saw
run 3min hammer saw grinder
run 3min hammer saw grinder press
