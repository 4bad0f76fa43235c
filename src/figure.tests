import ./length { Millimeters }

type Thousandths = Decimal(3)

test text {
  331, 3     => "0.033"
  165, 3     => "0.017"
  -5, 3      => "-0.001"
  199_995, 3 => "20.000"
  10_007, 4  => "1.0007"
}

test signed_text {
  5, 3  => "+0.001"
  4, 3  => "0.000"
  -4, 3 => "0.000"
  -5, 3 => "-0.001"
  1, 4  => "+0.0001"
  0, 4  => "0.0000"
  -1, 4 => "-0.0001"
}

test "a figure reads as a Decimal with as many places does" (units: Int) {
  exact = Millimeters.units(units)
  expect text(units, 4) == exact.text()
  expect text(units, 3) == Thousandths.from_decimal(exact, :half_up)?.text()
}
