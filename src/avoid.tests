fn at(host: Str, port: target.Port) -> Target {
  Target { service: "web", host, port, priority: 0, weight: 1 }
}

expect not Avoided.parse("").has(at("a", 1))

test "an entry matches only a target with both its host and its port" {
  avoided = Avoided.parse("a:1,b:2,a:1")
  expect avoided.has(at("a", 1)) and avoided.has(at("b", 2))
  expect not avoided.has(each(at("a", 2), at("b", 1), at("a", 11), at("aa", 1), at("a.b", 2)))
}

test "a row that was written by hand is avoided however it's spelled" {
  avoided = Avoided.parse("db1.internal:1,[2001:db8::1]:1,10.0.0.5:1")
  expect avoided.has(at(each("DB1.Internal.", "2001:DB8:0::1", "::ffff:10.0.0.5"), 1))
}

test "no entry may be empty or malformed, wherever it stands" {
  written = each(",", "a:1,", ",a:1", "a:1,,b:1", "a:1, b:1", "a:1,b", "b,a:1")
  expect Avoided.parse(written) fails error.Error { status: 400, .. }
}

test "there may be 20 entries, and a repeat counts as one" {
  twenty = "a:1,".repeat(19) + "b:1"
  expect Avoided.parse(twenty).has(at("b", 1))
  expect Avoided.parse("{twenty},a:1") fails error.Error { status: 400, .. }
}
