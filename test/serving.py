"""What the scripts that run the built server share."""
import http.client
import json
import os
import subprocess
import time
from concurrent.futures import ThreadPoolExecutor
from contextlib import contextmanager
from datetime import datetime, timezone

WARNINGS, CONTACTS, CASES = 5000, 5000, 20  # a satellite's quotas
SATELLITE = "/satellites/kestrel"
NOW = int(time.time())
tokens = {}
timings = []  # the seconds that each timed request took, and its label


@contextmanager
def running_server():
    """Starts the server on this folder's data, and kills it at the end."""
    env = dict(os.environ, ADMIN_NAME="ada", ADMIN_PASSWORD="password of ada")
    with open("server.log", "a") as log:
        server = subprocess.Popen([env["PROGRAM"]], env=env, stdout=subprocess.PIPE, stderr=log)
    try:
        assert server.stdout.readline().startswith(b"ready"), open("server.log").read()
        yield server
    finally:
        server.kill()
        server.wait()


def call(who, method, path, body=None, expect=200):
    headers = {"content-type": "application/json"}
    if who:
        headers["authorization"] = f"Bearer {tokens[who]}"
    connection = http.client.HTTPConnection("127.0.0.1", int(os.environ["PORT"]), timeout=60)
    connection.request(method, path, None if body is None else json.dumps(body), headers)
    response = connection.getresponse()
    text = response.read()
    connection.close()
    assert response.status == expect, (method, path, response.status, text[:300])
    return json.loads(text) if text else None


def timed(label, *request, **options):
    began = time.monotonic()
    reply = call(*request, **options)
    timings.append((time.monotonic() - began, label))
    print(f"{label}: {timings[-1][0] * 1000:.0f} ms")
    return reply


def log_in(name):
    login = {"name": name, "password": f"password of {name}"}
    tokens[name] = call(None, "POST", "/login", login)["token"]


def stamp(seconds):
    return datetime.fromtimestamp(seconds, timezone.utc).isoformat()


def warning(tracked_at=NOW - 7200, closest_at=NOW + 86_400, **fields):
    """Returns a warning like README.md's w1, apart from these times and fields."""
    return {
        "object": "debris",
        "revision": 1,
        "tracked_at": stamp(tracked_at),
        "closest_at": stamp(closest_at),
        "miss_m": [40, -200, 0],
        "drift": [[0, 0, 0], [0, -3, 0], [0, 0, 0]],
        **fields,
    }


def random_warning(rng, closest_at, **fields):
    miss_m = [rng.randint(-5000, 5000) for _ in range(3)]
    drift = [[rng.randint(-3000, 3000) / 1000 for _ in range(3)] for _ in range(3)]
    return warning(NOW - 3600, closest_at, miss_m=miss_m, drift=drift, **fields)


def contact(starts_at, seconds=30_000, station="Svalbard"):
    return {"station": station, "starts_at": stamp(starts_at), "ends_at": stamp(starts_at + seconds)}


def set_up(**settings):
    """Hires README.md's people, and seats them at a satellite with these settings."""
    log_in("ada")
    roles = {"otto": "operator", "ana": "analyst"}
    roles.update({name: "approver" for name in ["nina", "ned", "pia", "paul", "dora", "dan"]})
    for name, role in roles.items():
        person = {"name": name, "password": f"password of {name}", "role": role}
        call("ada", "POST", "/people", person, 201)
        log_in(name)

    seats = [("navigation", "nina", "ned"), ("payload", "pia", "paul"), ("director", "dora", "dan")]
    for desk, primary, deputy in seats:
        settings[desk] = {"primary": primary, "deputy": deputy, "reserve_s": 1800}
    call("ada", "PUT", SATELLITE, settings, 201)


def fill(kind, rows):
    """Saves every row, and sees that one more is refused."""
    def put(id):
        call("otto", "PUT", f"{SATELLITE}/{kind}/{id}", rows[id], 201)

    with ThreadPoolExecutor(16) as pool:
        list(pool.map(put, rows))
    call("otto", "PUT", f"{SATELLITE}/{kind}/extra", next(iter(rows.values())), 409)


def authorize(case, accepts=(), round=1, signers=("nina", "pia", "dora")):
    for name in signers:
        approval = {"round": round, "accepts": list(accepts) if name == "dora" else []}
        signed = timed("signature", name, "POST", f"{case}/approve", approval)
    assert signed["status"] == "authorized"


def fire(delta_v, accepts, contact_id):
    """Proposes and sends an emergency burn that's 3 s ahead, and reports it as soon as it has fired."""
    at = int(time.time() * 1000 + 3000) / 1000 + 1e-6  # just into a millisecond
    proposal = {"burn": {"at": stamp(at), "delta_v_mm_s": delta_v}, "emergency": "no time"}
    case = "/cases/" + call("ana", "POST", f"{SATELLITE}/cases", proposal, 201)["id"]
    authorize(case, accepts)
    call("otto", "POST", f"{case}/send", {"contact": contact_id})
    time.sleep(max(at + 1e-6 - time.time(), 0))
    call("otto", "POST", f"{case}/outcome", {"fired": True})


def accept_all(ids):
    def accept(id):
        decision = {"revision": 1, "floor_m": 0, "reason": "dust"}
        call("dora", "POST", f"{SATELLITE}/warnings/{id}/accept", decision)

    with ThreadPoolExecutor(4) as pool:
        list(pool.map(accept, ids))


def threats(query=""):
    """Reads every page."""
    listed, cursor = [], ""
    while cursor is not None:
        page = call("dora", "GET", f"/threats?limit=200&from={cursor}&{query}")
        listed += page["items"]
        cursor = page["next"]
    return listed
