// The workshop files that the end-to-end tests use, besides those in helpers.tests.
import ../helpers { mill }

// The boiler runs down, and after 100 s the press is too slow to carry itself over its peak.
pub const flagging_press = """
  boiler water=30ml burner=48W pressure=2bar
  cylinder bore=12mm stroke=16mm
  flywheel mass=350g diameter=90mm friction=6mNm
  governor speed=900rpm throttle=1.2mm
  machine press action=press torque=90mNm drive=10mm pulley=50mm grip=1.5N mass=400g
  valve late cutoff=70% lead=4deg
  """

pub const slow_grinder = """
  boiler water=30ml burner=170W pressure=2bar
  cylinder bore=12mm stroke=16mm
  flywheel mass=350g diameter=90mm friction=6mNm
  governor speed=900rpm throttle=1.2mm
  machine grinder action=steady torque=4mNm drive=20mm pulley=16mm grip=0.6N mass=500g
  valve late cutoff=70% lead=4deg
  run 5s
  run 30s grinder
  """

pub const hard_lathe = """
  boiler water=150ml burner=170W pressure=2bar
  cylinder bore=12mm stroke=16mm
  flywheel mass=350g diameter=90mm friction=6mNm
  governor speed=1200rpm band=5% throttle=1.2mm
  machine lathe action=steady torque=30mNm drive=20mm pulley=20mm grip=8N mass=100g
  valve short cutoff=20% lead=4deg
  start flick=600rpm run-up=15s
  run 30s lathe
  """

// Its cylinder is far too small for its work.
pub const coaster = """
  boiler water=150ml burner=170W pressure=2bar
  cylinder bore=4mm stroke=8mm
  flywheel mass=2kg diameter=150mm friction=6mNm
  governor speed=300rpm throttle=1.2mm
  machine hammer action=hammer torque=60mNm drive=10mm pulley=40mm grip=5N mass=60g
  valve late cutoff=70% lead=4deg
  start flick=400rpm
  run 5s hammer
  """

// Neither size of engine could keep this lathe turning.
pub const brief_lathe = """
  boiler water=150ml burner=170W pressure=2bar
  cylinder bore=12mm stroke=16mm
  flywheel mass=2kg diameter=150mm friction=6mNm
  governor speed=900rpm throttle=1.2mm
  machine lathe action=steady torque=300mNm drive=20mm pulley=20mm grip=50N mass=100g
  valve late cutoff=70% lead=4deg
  start flick=900rpm
  run 3min
  run 0.5s lathe
  """

pub const heavy_wheel = """
  boiler water=150ml burner=170W pressure=2bar
  cylinder bore=12mm stroke=16mm
  flywheel mass=350g diameter=90mm friction=6mNm
  governor speed=900rpm throttle=1.2mm
  machine wheel action=steady torque=1mNm drive=100mm pulley=100mm grip=1N mass=5kg
  machine lathe action=steady torque=110mNm drive=20mm pulley=20mm grip=50N mass=100g
  valve late cutoff=70% lead=4deg
  start run-up=2min
  run 1s wheel
  run 10s wheel lathe
  """

pub const hammer_and_saw = """
  boiler water=150ml burner=150W pressure=2bar
  cylinder bore=12mm stroke=16mm
  flywheel mass=350g diameter=90mm friction=6mNm
  governor speed=900rpm throttle=1.2mm
  machine hammer action=hammer torque=60mNm drive=10mm pulley=40mm grip=5N mass=60g
  machine saw action=saw torque=40mNm drive=14mm pulley=28mm grip=5N mass=80g
  valve early cutoff=25% lead=4deg
  valve half cutoff=50% lead=4deg
  valve full cutoff=95% compression=0%
  run 5s hammer
  run 15s hammer saw
  """

pub const twin_lathe = """
  boiler water=60ml burner=130W pressure=30psi
  cylinder bore=0.375in stroke=0.5in port=2mm
  cylinder bore=0.375in stroke=0.5in crank=90deg
  flywheel mass=12oz diameter=3.5in friction=1ozin
  governor speed=1000rpm band=15% throttle=0.04in
  machine lathe action=steady torque=20mNm drive=0.5in pulley=1.5in grip=3N mass=6oz
  valve short cutoff=10% lead=3deg
  valve middle cutoff=65% lead=3deg
  valve late cutoff=90% compression=0%
  run 5s lathe
  """

pub fn heavy_mill() -> Text {
  mill.replace("350g diameter=90mm", "2kg diameter=150mm").replace("run 30s", "run 3min")
}

// The saw's belt can't start it from every point of its cycle.
pub fn saw_again() -> Text {
  mill.replace("grip=5N mass=80g", "grip=2.5N mass=80g") + "\nrun 30s saw"
}

// Its cranks are at right angles, and it gets no flick.
pub const self_starter = """
  boiler water=60ml burner=130W pressure=30psi
  cylinder bore=0.375in stroke=0.5in
  cylinder bore=0.375in stroke=0.5in crank=90deg
  flywheel mass=12oz diameter=3.5in friction=1ozin
  governor speed=1000rpm band=15% throttle=0.04in
  machine lathe action=steady torque=3ozin drive=0.5in pulley=1.5in grip=3N mass=6oz
  machine grinder action=steady torque=4mNm drive=20mm pulley=16mm grip=1N mass=120g
  valve middle cutoff=65% lead=3deg
  valve late cutoff=90% compression=0%
  start flick=0rpm
  run 4s lathe
  run 6s lathe grinder
  """

// Its water runs out in the second stage.
pub const thimble_boiler = """
  boiler water=2ml burner=170W pressure=2bar
  cylinder bore=12mm stroke=16mm
  flywheel mass=350g diameter=90mm friction=6mNm
  governor speed=900rpm throttle=1.2mm
  machine hammer action=hammer torque=60mNm drive=10mm pulley=40mm grip=5N mass=60g
  valve late cutoff=70% lead=4deg
  run 10s
  run 30s hammer
  run 10s
  """

// Its one working end can't keep the lathe turning.
pub const overloaded_single = """
  boiler water=150ml burner=170W pressure=2bar
  cylinder bore=14mm stroke=16mm acting=single
  flywheel mass=350g diameter=90mm friction=6mNm
  governor speed=900rpm throttle=1.2mm
  machine lathe action=steady torque=90mNm drive=20mm pulley=20mm grip=20N mass=100g
  valve half cutoff=50%
  run 3s
  run 20s lathe
  """

// Both settings get through the first stage. One then stalls, and with the other the saw jams.
pub const stiff_saw = """
  boiler water=150ml burner=170W pressure=2bar
  cylinder bore=12mm stroke=16mm
  flywheel mass=350g diameter=90mm friction=6mNm
  governor speed=900rpm throttle=1.2mm
  machine lathe action=steady torque=60mNm drive=20mm pulley=20mm grip=20N mass=100g
  machine saw action=saw torque=400mNm drive=14mm pulley=28mm grip=1N mass=80g
  valve short cutoff=15% lead=4deg
  valve late cutoff=70% lead=4deg
  run 5s
  run 15s lathe saw
  """

// Its flywheel could carry it through the whole script.
pub const coasting_lathe = """
  boiler water=150ml burner=170W pressure=2bar
  cylinder bore=10mm stroke=16mm
  flywheel mass=1kg diameter=120mm friction=6mNm
  governor speed=900rpm throttle=1.2mm
  machine lathe action=steady torque=60mNm drive=20mm pulley=20mm grip=20N mass=100g
  valve short cutoff=15% lead=4deg
  valve late cutoff=70% lead=4deg
  valve full cutoff=95% compression=0%
  start flick=900rpm run-up=10s
  run 5s
  run 1s lathe
  """

// It runs away with no machines at all.
pub const idle_racer = """
  boiler water=100ml burner=200W pressure=10bar
  cylinder bore=60mm stroke=16mm port=25mm
  flywheel mass=50g diameter=50mm friction=6mNm
  governor speed=6000rpm throttle=20mm
  valve half cutoff=50%
  start flick=600rpm
  run 5s
  """
