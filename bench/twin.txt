# A twin with eight machines, through a quarter of an hour with twelve valve settings.
boiler    water=250ml burner=300W pressure=2bar
cylinder  bore=12mm stroke=16mm
cylinder  bore=12mm stroke=16mm crank=90deg
flywheel  mass=450g diameter=100mm friction=10mNm
governor  speed=900rpm throttle=1.7mm

machine hammer  action=hammer torque=60mNm drive=10mm pulley=40mm grip=5N mass=60g
machine saw     action=saw    torque=40mNm drive=14mm pulley=28mm grip=5N mass=80g
machine grinder action=steady torque=4mNm  drive=20mm pulley=16mm grip=1N mass=120g
machine press   action=press  torque=90mNm drive=10mm pulley=50mm grip=3N mass=900g
machine lathe   action=steady torque=20mNm drive=12mm pulley=36mm grip=3N mass=170g
machine drill   action=steady torque=8mNm  drive=15mm pulley=20mm grip=2N mass=50g
machine stamp   action=hammer torque=45mNm drive=10mm pulley=45mm grip=4N mass=70g
machine fretsaw action=saw    torque=20mNm drive=16mm pulley=24mm grip=3N mass=40g

valve c30      cutoff=30%
valve c30-lead cutoff=30% lead=4deg
valve c40      cutoff=40%
valve c40-lead cutoff=40% lead=4deg
valve c50      cutoff=50%
valve c50-lead cutoff=50% lead=4deg
valve c60      cutoff=60%
valve c60-lead cutoff=60% lead=4deg
valve c70      cutoff=70%
valve c70-lead cutoff=70% lead=4deg
valve c80      cutoff=80%
valve c80-lead cutoff=80% lead=4deg

run 3min
run 3min hammer saw
run 3min hammer saw grinder press
run 3min hammer saw grinder press lathe drill
run 3min hammer saw grinder press lathe drill stamp fretsaw
