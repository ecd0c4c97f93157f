test Units.parse {
  :m, "3.45"         => 3450
  :m, "3.4500000000" => 3450
  :m, ".8"           => 800
  :m, "4"            => 4000
  :m, "80cm"         => 800
  :m, "805 mm"       => 805
  :m, "1000"         => 1_000_000
  :cm, "80.5"        => 805
  :cm, "2m"          => 2000
  :ft, "12"          => 2304
  :ft, "12.5"        => 2400
  :ft, "12'"         => 2304
  :ft, "11'6"        => 2208
  :ft, `11' 6 1/2"`  => 2216
  :ft, `30"`         => 480
  :ft, `3/16"`       => 3
}

test "what isn't a length is refused" {
  typed =
    each("", ".", "3.", "-3", "+3", "3,5", "1.2.3", "1e3", "cm", "3 4", "'", "1'61/2", "1'1/0")
  expect each(Units.all).parse(typed) fails :unreadable
}

test "a length is refused rather than rounded" {
  expect Units.m.parse(each("3.4567", "0.5mm", "1.00000000000000000000001")) fails :too_fine
  expect Units.ft.parse(each("12.3", `1/32"`, "1'1/3")) fails :too_fine
}

test "a huge length is refused" {
  expect Units.m.parse(each("1000.001", "99999999999999999999999")) fails :too_long
}

test "a written length reads back exactly" (units: Units, ticks: Ticks) {
  expect units.parse(units.format(ticks)) == ticks
}

test Units.describe {
  :m, 3400  => "3.40 m"
  :m, 5     => "0.005 m"
  :cm, 805  => "80.5 cm"
  :ft, 2216 => `11'6 1/2"`
  :ft, 192  => `1'0"`
  :ft, 12   => `3/4"`
}

test Units.describe_area {
  :m, 12_000_000   => "12.00 m²"
  :cm, 1_235_000   => "1.24 m²"
  :m, 1_234_999    => "1.23 m²"
  :ft, 2304 * 2016 => "126.0 sq ft"
}
