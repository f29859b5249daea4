// The listing of the whole zone, which resolvers poll. A poll only reads the zone's edition, and
// the first after a change builds the listing that the rest are sent.
import error
import json { Json }
import semaphore
import tasks
import server/compression { Precompressed }
import server/db { Db }
import server/http { Anyone, Request, Response }
import server/verbs { Verbs }
import ./polls
import ./target { Target }
import ./zone { Edition }

const time_limit = 30s

pub fn add_routes(edit router: http.Router<Text>) {
  // With its own time limit, a poll that's waiting for a build doesn't take a resolution's slot.
  // Building the largest zone needs more than the usual CPU limit, but only a change sets that off.
  options = http.Options { time_limit, cpu: 10s }
  router.with(options, group => group.read("GET /zone", serve_listing))
}

fn serve_listing(_: Anyone, request: Request) -> Response {
  // A poll only reaches the database over the connections that are kept for polls.
  claim never uses Db except [polls.Reader.edition, polls.Reader.snapshot]

  claim if succeeds {
    any current_listing(_) returned listing {
      any Precompressed.response_for(kept, _) returned reply {
        identical(kept, listing.reply) and identical(reply, result)
      }
    }
  }

  current_listing(request).reply.response_for(request)
}

// Claims name this, to tell this module's readings of the clock from the database driver's.
fn now() -> MonotonicTime { Clock.monotonic() }

// ## Building a listing

// `begun_at` is from before its rows were read.
pub type Listing { edition: Edition, begun_at: MonotonicTime, reply: Precompressed }

data Body is Json { version: Int, targets: List<Target> }

// The tag is weak because the listing may be sent in several encodings.
fn render(snapshot: zone.Snapshot) -> Response {
  claim result.bytes()
    == json.encode(Body { version: snapshot.edition.version, targets: snapshot.targets }).bytes

  etag = http.Version { tag: snapshot.edition.stamp, weak: true }.etag()
  body = Body { version: snapshot.edition.version, targets: snapshot.targets }
  http.json(200, json.encode(body)).header("etag", etag).header("cache-control", "no-cache")
}

fn build(request: Request) -> Frozen<Listing> {
  // Its edition and its reply both come from one snapshot, which it takes itself.
  claim if succeeds {
    any polls.snapshot() returned snapshot {
      result.edition == snapshot.edition
        and identical(result.reply, Precompressed(render(snapshot)))
    }
  }

  claim Precompressed.new.calls.size <= 1

  // `begun_at` is never from after the rows were read.
  claim if succeeds { now returned result.begun_at }
  claim after polls.snapshot() returned _ { now never called }

  begun_at = now()
  snapshot = polls.snapshot()
  listing = request.compute(() => {
    Frozen.of(Listing {
      edition: snapshot.edition,
      begun_at,
      reply: Precompressed(render(snapshot)),
    })
  })

  Log.line("built the listing of version {listing.edition.version}")
  listing
}

// ## Keeping the latest
// server/cached keeps its answers as JSON, so it can't hold a Precompressed.

pub port type Cache { latest: Frozen<Listing>? = none }

// All cores and callers share these, which is safe because the listing is public. Only the holder
// of BuildTurn's one permit builds a listing.
pub locked port Listings = Cache
pub locked port BuildTurn = semaphore.Semaphore

pub fn Cache.new() -> Cache { Cache {} }

internal fn Cache.keep(edit self, take listing: Frozen<Listing>) { @latest = listing }

// Returns the latest listing if it suits a poll that arrived at `arrived_at` and then saw
// `edition`. One that was begun since then is just as fresh. Without that case, steady changes
// would have each waiting poll build its own.
internal fn Cache.fresh(self, edition: Edition, arrived_at: MonotonicTime) -> Frozen<Listing>? {
  claim result is none or identical(result, @latest)
  claim (result is not none)
    == (@latest is some(kept) and (kept.edition == edition or kept.begun_at > arrived_at))

  latest = try @latest
  if latest.edition == edition or latest.begun_at > arrived_at { latest } else { none }
}

fn current_listing(request: Request) -> Frozen<Listing> {
  // A poll is never sent a listing that was out of date before it arrived. Either it built its own,
  // or the cache accepted one for an edition and a time that were both read during this poll.
  claim if succeeds {
    (any build(_) returned built { identical(built, result) })
      or any Listings.fresh(edition, time) returned some(kept) {
        identical(kept, result) and polls.edition returned edition and now returned time
      }
  }

  // It builds at most once, only when the cache has nothing for it, and keeps what it builds.
  claim build.calls.size <= 1
  claim before build(_) {
    last Listings.fresh(edition, _) returned none and last polls.edition returned edition
  }

  claim after build(_) returned built {
    any Listings.keep(kept) returned _ { identical(kept, built) }
  }

  arrived_at = now()
  edition = polls.edition()
  if Listings.fresh(edition, arrived_at) is some(listing) { return listing }

  semaphore.with_permit(BuildTurn, () => {
    // A build that this poll waited for may have read its edition, or else a later one.
    if Listings.fresh(edition, arrived_at) is some(listing) { return listing }
    if Listings.fresh(polls.edition(), arrived_at) is some(listing) { return listing }

    // Others are waiting for this build, so it goes on even if its own resolver hangs up.
    tasks.uncanceled(time_limit, () => {
      listing = build(request)
      Listings.keep(listing)
      listing
    })
  }) catch tasks.CancelReason(_) {
    fail error.new(503, "The listing is still being built.", code: "busy")
  }
}
