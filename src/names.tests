expect canonical_name("_HTTP._tcp.Billing-2.") == "_http._tcp.billing-2"

test "a name has no empty label, and no punctuation but - and _" {
  expect canonical_name(each("", ".", "a..b", ".a", "a..", "a b", "a/b", "a:1", "é")) is none
}

test "a label has up to 63 bytes, and a name up to 253" {
  label = "a".repeat(63)
  expect canonical_name(label) == label
  expect canonical_name("{label}a") is none

  longest = "{label}.{label}.{label}.{"a".repeat(61)}"
  expect canonical_name("{longest}.") == longest
  expect canonical_name("{longest}a") is none
}
