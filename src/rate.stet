// Bitrates, as the user writes them and as the report shows them.

const bytes_per_kilobit = 125
const max_kbps = 1_000_000_000

// Each unit, and how many decimal places of it make a kbps.
const units: List<(Text, Size)> = [("kbps", 0), ("Mbps", 3), ("Gbps", 6)]

type Kbps = Int where 1 <= it <= max_kbps

pub type Rate { kbps: Kbps }

pub fn Rate.bytes_per_second(self) -> Size { @kbps * bytes_per_kilobit }

// The tighter of two limits, where none is no limit.
pub fn lesser(a: Rate?, b: Rate?) -> Rate? {
  if a is some(first) and b is some(second) and second.kbps < first.kbps { b } else { a else b }
}

Rate is Shown {
  fn text(self) -> Text { "{@kbps}kbps" }
}

pub Rate is FromText {
  misfit = "must be a whole number of kbps from 1kbps to 1000Gbps, such as 128kbps or 1.5Mbps"

  fn read(text: Str) -> Rate? { parse(text) }
}

pub fn parse(text: Str) -> Rate? {
  (unit, places) = try units.first_where(each => text.ends_with(each.0))
  (whole, after_point) = text.trim_suffix(unit).cut('.')
  fraction = after_point else "0"
  if whole.is_empty() or fraction.is_empty() { return none }

  // Moving the point gives the kbps, and only zeros may be left after it.
  digits = fraction.pad_end(places, '0').into_bytes()
  if digits[places..].any(digit => digit != '0') { return none }
  Rate { kbps: try Kbps.of(try concat([whole, digits[..places]]).parse_digits(10)) }
}

// It rounds up to a tenth, so a link of the size that's shown is enough.
pub fn mbps_text(bytes_per_second: i128) -> Text {
  tenths = (bytes_per_second * 8 + 99_999) / 100_000
  "{(tenths / 10).text().with_commas()}.{tenths % 10} Mbps"
}
