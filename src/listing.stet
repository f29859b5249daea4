// The listing of the whole zone, which resolvers poll.
import json { Json }
import server/http { Anyone, Request, Response }
import server/verbs { Verbs }
import ./target { Target }
import ./zone

pub fn add_routes(edit router: http.Router<Text>) { router.read("GET /zone", serve_listing) }

data Body is Json { version: Int, targets: List<Target> }

// The tag is weak because the listing may be sent in several encodings.
fn render(take snapshot: zone.Snapshot) -> Response {
  etag = http.Version { tag: snapshot.edition.stamp, weak: true }.etag()
  body = Body { version: snapshot.edition.version, targets: take snapshot.targets }
  http.json(200, json.encode(body)).header("etag", etag).header("cache-control", "no-cache")
}

fn serve_listing(_: Anyone, request: Request) -> Response {
  var response = render(zone.snapshot())
  response.apply_conditions(request)
  response
}
