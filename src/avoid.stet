// The targets that one resolution asks not to be sent to.
import error
import ./names { Endpoint }
import ./target { Target }

const max_entries = 20

pub type Avoided { entries: List<Endpoint> }

fn refusal(message: error.Sentence) -> error.Error { error.new(400, message, code: "bad_avoid") }

// Reads entries that are separated by commas. An empty text has none.
pub fn Avoided.parse(written: Str) -> Avoided {
  // No entry is dropped or made up, and a list is only refused if it's too long or malformed.
  spec given = if written.is_empty() { [] } else { written.split(',').list() }
  claim succeeds == (given.size <= 20 and given.all(part => Endpoint.parse(part) is not none))
  claim if succeeds {
    result.entries.size == given.size
      and every at in 0..given.size { Endpoint.parse(given[at]) == result.entries[at] }
  }

  var entries = List<Endpoint>()
  if written.is_empty() { return Avoided { entries } }

  parts = written.split(',').list()
  if parts.size > max_entries { fail refusal("A resolution may avoid up to 20 targets.") }
  for part in parts {
    entry = Endpoint.parse(part)
      else fail refusal("A target to avoid has to be host:port, with an IPv6 address in brackets.")
    entries.push(entry)
  }

  Avoided { entries }
}

// A row that was written by hand may spell its host in any way, so that's reduced too. Most
// resolutions avoid nothing, and skip that work.
pub fn Avoided.has(self, target: Target) -> Bool {
  claim result == @entries.any(entry => Endpoint.of(target.host, target.port) == entry)

  not @entries.is_empty()
    and Endpoint.of(target.host, target.port) is some(endpoint)
    and @entries.has(endpoint)
}
