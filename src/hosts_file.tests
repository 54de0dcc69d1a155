fn entry(name: HostName, url: Setting) -> HostEntry {
  HostEntry { name, url, limit: Limit { requests: 1, period: 1s } }
}

fn names(hosts: List<HostEntry>) -> List<Text> {
  HostsFile { hosts }.testers().map(tester => tester.name)
}

test "one machine may run hosts on several ports" {
  expect names([entry("a", "http://t1/api"), entry("b", "http://t1:81"), entry("c", "https://t1")])
    == ["a", "b", "c"]
}

test "a host can't be listed twice, even under another spelling" {
  urls: List<Setting> = ["http://t1", "http://T1:80/other", "http://t1./"]
  hosts: List<HostEntry> = [entry("a", "http://t1"), entry("b", urls[each(0..3)])]
  expect names(hosts) fails InvalidHosts.same_address("a", "b")
}

test "a URL has to be http or https, with no user name" {
  urls: List<Setting> = ["t1", "ftp://t1", "http://", "http://ann:secret@t1"]
  expect names([entry("a", urls[each(0..4)])]) fails InvalidHosts.bad_url("a")
}

expect names([]) fails InvalidHosts.no_hosts
expect names([entry("a", "http://t1"), entry("a", "http://t2")]) fails InvalidHosts.same_name("a")
expect HostName.of(each("", " ", "a\nb")) is none
