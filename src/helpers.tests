// Whether `actual` is within that many percent of `expected`.
pub fn is_near(actual: F64, expected: F64, percent: F64) -> Bool {
  (actual - expected).abs() <= expected.abs() * percent / 100.0
}

// A small workshop whose script is quick to run. Tests change it with `replace`.
pub const bench = """
  boiler water=100ml burner=200W pressure=2bar
  cylinder bore=12mm stroke=16mm
  flywheel mass=500g diameter=110mm friction=6mNm
  governor speed=600rpm throttle=1mm
  machine saw action=saw torque=40mNm drive=14mm pulley=28mm grip=5N mass=80g
  valve half cutoff=50%
  start flick=600rpm run-up=0.2s
  run 0.3s
  run 0.5s saw
  """
