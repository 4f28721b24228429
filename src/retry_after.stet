// Reads the pauses that a response's Retry-After headers ask for.
import time
import web

// HTTP's dates end in GMT, but some servers give that zone another name.
fn with_gmt(value: Str) -> Text {
  (date, some(zone)) = value.cut_last(' ') else return value
  if zone.upper_ascii() is "UTC" | "+0000" | "-0000" { "{date} GMT" } else { value }
}

// A proxy may join a header's lines with commas, but a date has a comma of its own.
fn split_values(line: Str, now: Moment) -> List<Text> {
  var values = List<Text>()
  for part in line.split(',') {
    if edit values.last() is some(last)
        and time.parse_http(with_gmt("{last},{part}".trim()), now) is not none {
      last.add(",{part.trim_end()}")
    } else {
      values.push(part.trim())
    }
  }

  values
}

// Returns the length of each pause that Retry-After asks for, which is none if it can't be read.
pub fn stated_pauses(headers: web.Headers, now: Moment) -> List<Duration?> {
  // A date is measured by the bureau's clock, as ours may be ahead of it.
  sent_at = time.parse_http(with_gmt(headers.get("date") else ""), now) else now
  values = headers.all("retry-after").flat_map(line => split_values(line, now))
  values.map(value => time.parse_retry_after(with_gmt(value), sent_at, limit: forever))
}
