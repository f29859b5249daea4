expect canonical_name("_HTTP._tcp.Billing-2.") == "_http._tcp.billing-2"

test "a name has no empty label, and no punctuation but - and _" {
  expect canonical_name(each("", ".", "a..b", ".a", "a..", "a b", "a/b", "a:1", "é")) is none
}

test "a label has up to 63 bytes, and a name up to 253" {
  label = "a".repeat(63)
  expect canonical_name(label) == label
  expect canonical_name("{label}a") is none

  longest = "{label}.{label}.{label}.{"a".repeat(61)}"
  expect canonical_name("{longest}.") == longest
  expect canonical_name("{longest}a") is none
}

expect canonical_host("Web-1.Internal.") == "web-1.internal"
expect canonical_host("10.0.0.1") == "10.0.0.1"
expect canonical_host("::FFFF:10.0.0.1") == "10.0.0.1"
expect canonical_host("2001:DB8:0:0:0:0:0:01") == "2001:db8::1"

test "a host can't be an address in disguise" {
  disguised = each("010.0.0.1", "10.0.0.1.", "10.1", "167772161", "0X7f000001", "[::1]", "::1%eth0")
  expect canonical_host(disguised) is none
}

// So a target can always be deregistered by the host that the listing shows.
test "a canonical host is its own canonical form" (written: Text, address: addr.Addr) {
  if canonical_host(written) is some(host) { expect canonical_host(host) == host }
  expect canonical_host("{address}") is some(host) and canonical_host(host) == host
}

expect Endpoint.parse("DB1.Internal.:65535") == Endpoint { host: "db1.internal", port: 65_535 }
expect Endpoint.parse("[2001:DB8:0::1]:1") == Endpoint { host: "2001:db8::1", port: 1 }
expect Endpoint.parse("[::ffff:10.0.0.5]:80") == Endpoint { host: "10.0.0.5", port: 80 }

test "an endpoint needs a port from 1 to 65535, in plain digits" {
  port = each("", ":", ":0", ":65536", ":65537", ":x", ":+1", ":-1", ": 1", ":1 ", ":1:1", ":1.0")
  expect Endpoint.parse(each("b", "[::1]") + port) is none
}

test "an endpoint needs a host, in brackets only if it's an IPv6 address" {
  host = each("", "10.1", " b", "a..b", "::1", "[b]", "[10.0.0.5]", "[]", "[::1", "[::1%eth0]")
  expect Endpoint.parse("{host}:80") is none
}

// The library's splitter has rules of its own about hosts, which mustn't be stricter than ours.
test "an endpoint takes just the hosts that a deregistration does" {
  label = each("a", "0", "0x", "0X1", "0xg", "1e1", "09", "-", "_", "xn--a", "")
  host = each("", "1.", "1.2.3.", "a.", "0x1.") + label + each("", ".", ".1", ".a")
  expect Endpoint.parse("{host}:80")?.host == canonical_host(host)
}

test "any address can be written as an endpoint" (address: addr.Addr, port: Port) {
  written = if address is :v6(_, _) { "[{address}]:{port}" } else { "{address}:{port}" }
  key = TargetKey.parse("web", "{address}", port)
  expect Endpoint.parse(written) == Endpoint { host: key.host, port }
}
