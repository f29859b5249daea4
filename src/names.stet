// Names as callers write them. Each is reduced to one spelling, so that a target can't be
// registered under one spelling and then missed under another.
import addr
import error
import ./target { Port }

const max_name_size = 253
const max_label_size = 63

fn is_label(label: Str) -> Bool {
  1 <= label.size <= max_label_size
    and label.bytes.all(byte => byte.is_letter() or byte.is_digit() or byte is '-' | '_')
}

// As in DNS, a name's case and its final dot make no difference.
fn canonical_name(written: Str) -> Text? {
  name = written.strip_suffix(".") else written
  if name.size > max_name_size or not name.split('.').all(is_label) { return none }
  name.lower_ascii()
}

pub type Service { pub readonly name: Text }

pub fn Service.parse(written: Str) -> Service {
  name = canonical_name(written)
    else fail error.new(400, "A service's name has to be a DNS name.", code: "bad_service")
  Service { name }
}

pub type MachineName { pub readonly text: Text }

pub fn MachineName.parse(written: Str) -> MachineName {
  text = canonical_name(written)
    else fail error.new(400, "A machine's name has to be a DNS name.", code: "bad_machine")
  MachineName { text }
}

// Clients would take a name such as 010.0.0.1 or 0x7f000001 for another spelling of an address.
fn ends_in_number(name: Str) -> Bool {
  (before, after) = name.cut_last('.')
  label = after else before
  if label.strip_prefix("0x") is some(hex) {
    return hex.bytes.all(byte => byte.to_digit(16) is not none)
  }

  label.bytes.all(byte => byte.is_digit())
}

fn canonical_host(written: Str) -> Text? {
  if addr.parse(written) is some(address) { return "{address.unmapped()}" }
  name = try canonical_name(written)
  if ends_in_number(name) { none } else { name }
}

// What identifies a target.
pub type TargetKey { pub readonly service: Text, pub readonly host: Text, pub readonly port: Port }

pub fn TargetKey.parse(service: Str, host: Str, port: Int) -> TargetKey {
  TargetKey {
    service: Service.parse(service).name,
    host: canonical_host(host)
      else fail error.new(400, "A host has to be a DNS name or an IP address.", code: "bad_host"),
    port: Port.of(port) else fail error.new(400, "A port has to be 1 to 65535.", code: "bad_port"),
  }
}

// What identifies a target within its service.
pub type Endpoint { pub readonly host: Text, pub readonly port: Port }

pub fn Endpoint.of(host: Str, port: Int) -> Endpoint? {
  Endpoint { host: try canonical_host(host), port: try Port.of(port) }
}

// Reads `host:port`. An IPv6 address has to be in brackets, and nothing else may be.
pub fn Endpoint.parse(written: Str) -> Endpoint? {
  (host, port) = try addr.split_host_port(written)
  Endpoint.of(host, try port)
}
