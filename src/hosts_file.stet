// Checks the operator's list of tester hosts.
import addr
import json { Json }
import settings
import system { Setting, unquoted_line }
import web
import ./ledger { Limit }
import ./printing { is_safe_to_print }

pub type HostName = Text
  where not it.is_blank() and is_safe_to_print(it), "must be one line, and can't be blank"

pub data HostEntry is Json { name: HostName, url: Setting, limit: Limit }
pub data HostsFile is Json { hosts: List<HostEntry> }

// A host whose entry has been checked. `address` is its host and port, in the one spelling that all
// runs use.
pub data Tester { name: Text, address: Text, site: web.Site, limit: Limit }

pub type InvalidHosts = no_hosts | bad_url(Text) | same_name(Text) | same_address(Text, Text)

pub InvalidHosts is Shown {
  fn text(self) -> LogLine {
    unquoted_line(match self {
      :no_hosts => "the hosts file lists no hosts"
      :bad_url(name) => "host {name} needs a plain http:// or https:// URL"
      :same_name(name) => "two hosts are named {name}"
      :same_address(one, other) => "hosts {one} and {other} have the same address and port"
    })
  }
}

pub fn HostsFile.testers(self) -> List<Tester> {
  // No host is left out, or is given another's limit.
  claim if succeeds {
    result.size == @hosts.size and every i, host in @hosts {
      result[i].name == host.name and result[i].limit == host.limit
    }
  }

  if @hosts.is_empty() { fail InvalidHosts.no_hosts }

  var testers = List<Tester>(), names_by_address = Map<Text, Text>()
  for host in @hosts {
    if testers.any(other => other.name == host.name) { fail InvalidHosts.same_name(host.name) }
    url = settings.parse_url(host.url) else fail InvalidHosts.bad_url(host.name)
    site = web.site(url) catch _ { fail InvalidHosts.bad_url(host.name) }

    // A host that was listed twice would get twice its limit.
    address = address_of(host.url) else fail InvalidHosts.bad_url(host.name)
    if names_by_address.get(address) is some(other) {
      fail InvalidHosts.same_address(other, host.name)
    }

    names_by_address[address] = host.name
    testers.push(Tester { name: host.name, address, site, limit: host.limit })
  }

  testers
}

const brackets = ascii_set("[]")

// Returns a URL's host and port, in one spelling.
fn address_of(url: Str) -> Text? {
  parts = try Url.raw_parts(url)
  name = (try parts.host).trim_suffix(".").lower_ascii()
  host = if addr.parse(name.trim_chars(brackets)) is some(ip) { "{ip.unmapped()}" } else { name }
  default_port = if (try parts.scheme).equals_no_case_ascii("https") { 443 } else { 80 }
  "{host}:{parts.port else default_port}"
}
