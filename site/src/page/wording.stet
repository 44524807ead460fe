// How times and figures are written.
import ../service/report { Report, Share }
import ../service/study { target_percent }

const opening_hour = 20

pub fn time_of_day(clock: Int) -> Text {
  "{((clock / 3600 + opening_hour) % 24).zero_pad(2)}:{(clock / 60 % 60).zero_pad(2)}"
}

test time_of_day {
  0      => "20:00"
  3719   => "21:01"
  14_700 => "00:05"
}

pub fn figure(value: F64?, decimals: Size, unit: Str = "") -> Text {
  if value is some(number) { "{number.to_fixed(decimals)}{unit}" } else { "–" }
}

pub fn minutes(tenths: Int?) -> Text {
  if tenths is some(count) { "{count / 10}.{count % 10}" } else { "–" }
}

test minutes {
  0    => "0.0"
  120  => "12.0"
  84   => "8.4"
  none => "–"
}

pub fn share(served: Share) -> Text { "{served.accepted.with_commas()} ({served.percent()}%)" }

pub fn worst_served(report: Report) -> Text {
  area = report.worst_served()
  "{area.title()} {report.share(area).percent()}%"
}

pub fn heading(floor: Int) -> Text {
  in_each = if floor > 0 { ", and {floor}% in every area," } else { "" }
  "Fewest vans that serve {target_percent}% of requests{in_each} over five evenings together"
}

pub fn seats(count: Int) -> Text { count.with_noun("seat", "seats") }

pub fn saving(vans: Int) -> Text {
  count = vans.abs().with_noun("van", "vans")
  if vans > 0 { return "Your meeting points save {count}." }
  if vans < 0 { "Your meeting points cost {count}." } else { "So far, walking saves no vans." }
}

test saving {
  6  => "Your meeting points save 6 vans."
  -1 => "Your meeting points cost 1 van."
  0  => "So far, walking saves no vans."
}
