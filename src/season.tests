fn reworded(typed: Str) -> Text? { Season.read(typed).map(season => season.text()) }

test reworded {
  ""                     => ""
  "ALL"                  => "all year"
  "feb-jan"              => "all year"
  "3"                    => "Mar"
  "1 2 3,8"              => "Jan-Mar, Aug"
  "November – feb, Sept" => "Sep, Nov-Feb"
  "ma"                   => none
  "13"                   => none
  "0"                    => none
  "jan-"                 => none
  "-3"                   => none
  "jan-feb-mar"          => none
}

test "a range can run over the new year" {
  season = Season.read("Nov-Feb") else panic("those are months")
  month = each(1..=12)
  expect season.has(month) == (month >= 11 or month <= 2)
}

test "every season reads back from its text" {
  for bits in 0..4096 {
    var season = Season {}
    for index in 0..12 { season.flowers[index] = ((bits >> index) & 1) == 1 }
    expect Season.read(season.text()) == season
  }
}
