fn entry(name: HostName, url: Setting) -> HostEntry {
  HostEntry { name, url, limit: Limit { requests: 1, period: 1s } }
}

fn names(hosts: List<HostEntry>) -> List<Text> {
  HostsFile { hosts }.testers().map(tester => tester.name)
}

test "one machine may run hosts on several ports" {
  expect names([entry("a", "http://t1/api"), entry("b", "http://t1:81"), entry("c", "https://t1")])
    == ["a", "b", "c"]
}

test "a host can't be listed twice, even under another spelling" {
  urls: List<Setting> = ["http://t1", "http://T1:80/other", "http://t1./"]
  hosts: List<HostEntry> = [entry("a", "http://t1"), entry("b", urls[each(0..3)])]
  expect names(hosts) fails InvalidHosts.same_address("a", "b")
}

test "an IP address can't be listed twice, however it's written" {
  pairs: List<(Setting, Setting)> = [
    ("http://[::1]", "http://[0:0:0:0:0:0:0:1]"),
    ("http://[fd00::a]", "http://[FD00:0::000A]:80"),
    ("http://10.0.0.7", "http://[::ffff:10.0.0.7]"),
    ("http://[::ffff:a00:7]", "http://10.0.0.7"),
  ]
  (one, other) = pairs[each(0..4)]
  expect names([entry("a", one), entry("b", other)]) fails InvalidHosts.same_address("a", "b")
}

test "different IP addresses are different hosts" {
  urls: List<Setting> = [
    "http://10.0.0.7",
    "http://10.0.0.8",
    "http://[::a00:7]",
    "http://[fd00::ffff:a00:7]",
  ]
  expect names(List.filled_by(4, i => entry("t{i}", urls[i]))).size == 4
}

test "a URL has to be http or https, with no user name" {
  urls: List<Setting> = ["t1", "ftp://t1", "http://", "http://ann:secret@t1"]
  expect names([entry("a", urls[each(0..4)])]) fails InvalidHosts.bad_url("a")
}

expect names([]) fails InvalidHosts.no_hosts
expect names([entry("a", "http://t1"), entry("a", "http://t2")]) fails InvalidHosts.same_name("a")
expect HostName.of(each("", " ", "a\nb")) is none
