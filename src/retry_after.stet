// Reads how long a reply's Retry-After headers ask us to wait.
import time
import web
import zone

// A Retry-After that can't be read is taken to ask for this.
const default_wait = 1m

// Returns the longest wait that a Retry-After asks for. One that's a date is measured by the host's
// own clock, in case ours differs.
pub fn requested_wait(headers: web.Headers, now: Moment) -> Duration? {
  claim (result is not none) == headers.has("retry-after")

  if not headers.has("retry-after") { return none }
  host_now = parse_date(headers.get("date") else "", now) else now

  // A line is read whole, and then in parts, since a proxy may join several with commas. A date
  // that's parted from its weekday is still an e-mail date.
  lines = headers.all("retry-after")
  values = lines + lines.flat_map(line => line.split(',').list())
  values.filter_map(value => parse_wait(value.trim(), host_now)).max() else default_wait
}

fn parse_wait(value: Str, host_now: Moment) -> Duration? {
  time.parse_retry_after(value, host_now, limit: forever)
    else max((try parse_date(value, host_now)) - host_now, 0s)
}

// RFC 9110 encourages a client to accept the dates that e-mail uses too.
fn parse_date(text: Str, now: Moment) -> Moment? {
  time.parse_http(text, now) else zone.parse_email_date(text)?.moment()
}
