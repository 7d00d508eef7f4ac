fn epoch_of(text: Str) -> Text {
  result = nearest(Instant.parse(text)) else fail Flaw.out_of_range
  "{result.value.year} {result.value.day}{if result.was_rounded { " rounded" } else { "" }}"
}

test epoch_of {
  "2008-09-20T12:25:40.104192"          => "2008 264.51782528"
  "2008-264T12:25:40.104192000Z"        => "2008 264.51782528"
  "2008-09-20 12:25:40.104192+00:00"    => "2008 264.51782528"
  "2008-09-20T12:25:40.104192000000001" => "2008 264.51782528 rounded"
  "2024-02-28T23:59:59.9996"            => "2024 60.00000000 rounded"
  "2026-12-31T23:59:59.999567999"       => "2026 365.99999999 rounded"
  "2026-12-31T23:59:59.999568"          => "2027 1.00000000 rounded"
  "2024-12-30T23:59:59.9999"            => "2024 366.00000000 rounded"
  "2024-366T23:59:59.9999"              => "2025 1.00000000 rounded"
  "1999-12-31T23:59:59.9999"            => "2000 1.00000000 rounded"
  "1956-12-31T23:59:59.9999"            => "1957 1.00000000 rounded"
  "2056-12-31T23:59:59.999567"          => "2056 366.99999999 rounded"
  "2056-12-31T23:59:59.999568"          => fails :out_of_range
  "1956-12-31T23:59:59.999567"          => fails :out_of_range
  "9999-12-31T23:59:59"                 => fails :out_of_range
  "2016-12-31T23:59:60.5"               => fails :out_of_range
}

test "a time that doesn't exist or isn't in UTC is malformed" {
  text = each(
    "",
    "2026-01-01",
    "2026-02-29T00:00:00",
    "2026-366T00:00:00",
    "2026-000T00:00:00",
    "2026-01-01T24:00:00",
    "2026-01-01T12:00",
    "2026-01-01T12:00:00.",
    "2026-01-01T12:00:00+01:00",
    "2026-01-01T12:00:00.5-05:00",
  )
  expect Instant.parse(text) fails :malformed
}

test "every day agrees with the library's calendar, and the instant before it carries into it" {
  for year in 1957..=2056 {
    for day in 1..=elements.days_in(year) {
      epoch = Epoch { year, day: Decimal8(day) }
      midnight = (try (try time.Date.of(year, 1, 1)).plus_days(day - 1)).start_of_day()
      expect moment_of(epoch) == midnight
      expect nearest(Instant { moment: midnight - 1us, has_more: false })?.value == epoch
    }
  }
}
