test "a rate is any whole number of kbps in range, however it's written" {
  cases: List<(Str, Int)> = [
    ("1kbps", 1),
    ("128.0kbps", 128),
    ("0.001Mbps", 1),
    ("1.6Mbps", 1600),
    ("0.01Gbps", 10_000),
    ("999.999999Gbps", 999_999_999),
    ("1000Gbps", 1_000_000_000),
    ("1000000000kbps", 1_000_000_000),
    ("0000000000000000000000001.500000000000000000000000Mbps", 1500),
  ]

  for (text, kbps) in cases { expect parse(text)?.bytes_per_second() == kbps * 1000 / 8 }
}

test "a rate that's out of range, or has a part of a kbps, is refused" {
  text = each(
    "0kbps",
    "0.0Gbps",
    "1.5kbps",
    "1.0001Mbps",
    "1.000000000000000000000001Gbps",
    "1000.000001Gbps",
    "1000000001kbps",
    "18446744073709551617kbps",
  )

  expect parse(text) is none
}

test "what isn't digits and a unit is refused" {
  number =
    each("", ".", "1.", ".5", "1.2.3", "1.000.", "-1", "+1", "1.-5", "1e3", "1_0", "8 ", "1.é")
  expect parse("{number}{each("kbps", "Mbps", "Gbps")}") is none
  expect parse("8{each("", "M", "bps", "mbps", "Kbps", "MBps", "Tbps", "Mbps ", "MbpsMbps")}")
    is none
}

test "a rate reads back as it was written" (rate: Rate) { expect parse("{rate}") == rate }

expect mbps_text(0) == "0.0 Mbps" and mbps_text(1) == "0.1 Mbps"
expect mbps_text(1_250_000) == "10.0 Mbps" and mbps_text(1_250_001) == "10.1 Mbps"
expect mbps_text(125_000_000_000) == "1,000,000.0 Mbps"
