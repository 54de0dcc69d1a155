// src/session.tests checks that these waits are then kept.
import ./scripted_hosts { host_date, wait_header }

// The HTTP client reads anything above a billion seconds, which is over 31 years, as a billion.
test "a Retry-After of any number of seconds is read in full" (seconds: u32) {
  headers = web.Headers.of([("Retry-After", "{seconds}")])
  expect requested_wait(headers, Clock.now()) == 1s * min(seconds, 1_000_000_000)
}

// HTTP's three formats, and those that a host gets from a library for e-mail dates.
table DateStyle | pattern: Str            | offset: Duration {
  standard      | "%a, %d %b %Y %T GMT"   | 0s
  rfc850        | "%A, %d-%b-%y %T GMT"   | 0s
  asctime       | "%a %b %e %T %Y"        | 0s
  utc           | "%a, %d %b %Y %T UTC"   | 0s
  no_offset     | "%a, %d %b %Y %T -0000" | 0s
  taiwan        | "%a, %d %b %Y %T +0800" | 8h
}

fn DateStyle.write(self, moment: Moment) -> Text { zone.format(@pattern, moment + @offset) }

// Without a style, it's written as a number.
data Wait { seconds: u16, style: DateStyle? }

test "the longest wait is read, however each is written and whatever our clock says" (
  waits: List<Wait>,
  host_style: DateStyle,
  is_joined: Bool,
  skew_seconds: i16,
) {
  host_now = Moment.from_seconds(1_800_000_000)
  values = waits.map(wait => {
    wait.style.map(style => style.write(host_now + 1s * wait.seconds)) else "{wait.seconds}"
  })

  lines = values.join(if is_joined { ", " } else { "\r\nretry-after: " })
  head = concat(["date: {host_style.write(host_now)}\r\n", wait_header(lines)])
  expect requested_wait(web.Headers { head }, host_now + 1s * skew_seconds)
    == (waits.map(wait => 1s * wait.seconds).max() else 60s)
}

test "no other header, however broken, hides a Retry-After" (date: List<u8>, other: List<u8>) {
  head = concat(["date: ", date, "\r\nretry-after: ", other, "\r\n", wait_header("30")])
  expect requested_wait(web.Headers { head }, Clock.now()) is some(wait) and wait >= 30s
}

test "a reply asks for a wait exactly if it has a Retry-After, whatever that holds" (
  values: List<List<u8>>,
) {
  var head = copy host_date.bytes
  for value in values {
    head.append(concat(["Retry-After:", value.filter(byte => byte is not '\r' | '\n'), "\r\n"]))
  }

  expect (requested_wait(web.Headers { head }, Clock.now()) is none) == values.is_empty()
}
