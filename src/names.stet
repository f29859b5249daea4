// Names as callers write them. Each is reduced to one spelling, so that a target can't be
// registered under one spelling and then missed under another.
import error

const max_name_size = 253
const max_label_size = 63

fn is_label(label: Str) -> Bool {
  1 <= label.size <= max_label_size
    and label.bytes.all(byte => byte.is_letter() or byte.is_digit() or byte is '-' | '_')
}

// As in DNS, a name's case and its final dot make no difference.
fn canonical_name(written: Str) -> Text? {
  name = written.strip_suffix(".") else written
  if name.size > max_name_size or not name.split('.').all(is_label) { return none }
  name.lower_ascii()
}

pub type Service { pub readonly name: Text }

pub fn Service.parse(written: Str) -> Service {
  name = canonical_name(written)
    else fail error.new(400, "A service's name has to be a DNS name.", code: "bad_service")
  Service { name }
}
