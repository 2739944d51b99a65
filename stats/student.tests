// These were worked out with mpmath, to 40 digits.
test "critical values match a reference" {
  (degrees, risk, expected) = each(
    (1, 0.05, 12.70620473617),
    (2, 0.05, 4.302652729749),
    (5, 0.5, 0.7266868438004),
    (9, 0.01, 3.249835541592),
    (29, 0.05, 2.045229642133),
    (29, 1e-6, 6.170056101419),
    (29, 0.99, 0.01264197952016),
    (1, 1e-15, 6.366197723676e14),
    (1000, 0.05, 1.962339080826),
    (1_000_000, 0.001, 3.290536461249),
    (1_000_000, 0.08, 1.750687850346),
  )

  expect (critical_value(risk, degrees) / expected - 1.0).abs() < 1e-8
}
