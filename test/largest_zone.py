#!/usr/bin/env python3
"""The most targets that the limits allow, all with the longest names, and a crowd of resolvers."""
import gzip
import json
from concurrent.futures import ThreadPoolExecutor

from harness import run_sql, running
from zones import add_longest_targets, long_name

GZIP = {"accept-encoding": "gzip"}

with running() as server, ThreadPoolExecutor(100) as pool:
    add_longest_targets(99_999)
    service = f"/services/{long_name(0)}"
    last = f"{service}/targets/{long_name(0)}/65535"
    admin = server.log_in()
    key = server.add_machine(admin, long_name(0), [long_name(n) for n in range(250)])
    assert server.call("PUT", last, {"priority": 65535, "weight": 65535}, key) == {"version": 2}
    assert len(server.call("GET", f"{service}/targets")["targets"]) == 10_000
    assert server.call("GET", f"{service}/resolve")["service"] == long_name(0)

    replies = list(pool.map(lambda _: server.send("GET", "/zone", headers=GZIP), range(100)))
    response, packed = replies[0]
    for each, data in replies:
        assert each.status == 200 and data == packed, (each.status, len(data), data[:200])
    assert server.builds() == [2]

    listing = server.call("GET", "/zone")
    assert listing["version"] == 2 and len(listing["targets"]) == 100_000
    assert json.loads(gzip.decompress(packed)) == listing

    has_latest = dict(GZIP, **{"if-none-match": response.getheader("etag")})
    polls = pool.map(lambda _: server.send("GET", "/zone", headers=has_latest), range(3000))
    assert all(each.status == 304 for each, _ in polls)

    # The last listing is still held while the next is built.
    server.call("DELETE", f"/machines/{long_name(0)}", token=admin, status=204)
    assert len(server.call("GET", "/zone")["targets"]) == 99_999
    assert server.builds() == [2, 3]

    # The longest list of targets to avoid, with every byte percent-encoded, leaves one of a tier of 21.
    *tried, left = [each["host"] for each in server.call("GET", f"{service}/targets")["targets"][:21]]
    run_sql(f"update target set priority = 0 where host in {(*tried, left)}")
    entries = ",".join(f"{host}.:65535" for host in tried)
    avoid = "".join(f"%{byte:02X}" for byte in entries.encode())
    for _ in range(5):
        assert server.call("GET", f"{service}/resolve?avoid={avoid}")["host"] == left
