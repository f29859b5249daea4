expect canonical_name("_HTTP._tcp.Billing-2.") == "_http._tcp.billing-2"

test "a name has no empty label, and no punctuation but - and _" {
  expect canonical_name(each("", ".", "a..b", ".a", "a..", "a b", "a/b", "a:1", "é")) is none
}

test "a label has up to 63 bytes, and a name up to 253" {
  label = "a".repeat(63)
  expect canonical_name(label) == label
  expect canonical_name("{label}a") is none

  longest = "{label}.{label}.{label}.{"a".repeat(61)}"
  expect canonical_name("{longest}.") == longest
  expect canonical_name("{longest}a") is none
}

expect canonical_host("Web-1.Internal.") == "web-1.internal"
expect canonical_host("10.0.0.1") == "10.0.0.1"
expect canonical_host("::FFFF:10.0.0.1") == "10.0.0.1"
expect canonical_host("2001:DB8:0:0:0:0:0:01") == "2001:db8::1"

test "a host can't be an address in disguise" {
  disguised = each("010.0.0.1", "10.0.0.1.", "10.1", "167772161", "0X7f000001", "[::1]", "::1%eth0")
  expect canonical_host(disguised) is none
}

// So a target can always be deregistered by the host that the listing shows.
test "a canonical host is its own canonical form" (written: Text, address: addr.Addr) {
  if canonical_host(written) is some(host) { expect canonical_host(host) == host }
  expect canonical_host("{address}") is some(host) and canonical_host(host) == host
}
