// Whether `actual` is within that many percent of `expected`.
pub fn is_near(actual: F64, expected: F64, percent: F64) -> Bool {
  (actual - expected).abs() <= expected.abs() * percent / 100.0
}
