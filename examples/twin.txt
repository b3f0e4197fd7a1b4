# A twin, measured in inches. Its cranks are at right angles, so with a late enough cutoff it starts
# by itself. Its burner is small, and a greedy valve setting runs the boiler down.
boiler    water=60ml burner=75W pressure=30psi
cylinder  bore=0.375in stroke=0.5in
cylinder  bore=0.375in stroke=0.5in crank=90deg
flywheel  mass=12oz diameter=3.5in friction=1ozin
governor  speed=1000rpm band=15% throttle=0.04in

machine hammer action=hammer torque=8ozin drive=0.5in pulley=2in   grip=5N mass=2oz
machine lathe  action=steady torque=3ozin drive=0.5in pulley=1.5in grip=3N mass=6oz

valve early  cutoff=40% lead=3deg
valve middle cutoff=65% lead=3deg
valve late   cutoff=90% compression=0%

run 10s
run 2min hammer lathe
run 20s  lathe
