#!/usr/bin/env python3
"""Runs the built server on large registries. An argument sets the number of full-size services."""
import http.client, json, os, subprocess, sys, time

SERVICES = int(sys.argv[1]) if len(sys.argv) > 1 else 60
FIELDS = 1000  # the most that a version may send, and may read
TOKEN = "max-token-0123456789"
TESTING = "/environments/testing"
PRODUCTION = "/environments/production"
NAMES = [f"service-{n:04}".ljust(30, "x") for n in range(SERVICES)]


def start():
    tokens = {"ENGINEER_TOKENS": "eve:eve-token-0123456789", "MANAGER_TOKENS": f"max:{TOKEN}"}
    server = subprocess.Popen([os.environ["PROGRAM"]], env=os.environ | tokens, stdout=subprocess.PIPE)
    assert server.stdout.readline(), "the server didn't start"
    return server


def call(method, path, body=None, status=200):
    connection = http.client.HTTPConnection("127.0.0.1", int(os.environ["PORT"]), timeout=120)
    headers = {"authorization": f"Bearer {TOKEN}", "content-type": "application/json"}
    began = time.monotonic()
    connection.request(method, path, body and json.dumps(body, separators=(",", ":")), headers)
    reply = connection.getresponse()
    text = reply.read()
    if method != "PUT":
        print(f"{method} {path[:40]}: {time.monotonic() - began:.2f} s, {len(text):,} bytes", flush=True)
    assert reply.status == status, (reply.status, text[:300])
    return json.loads(text)


def field(prefix, n):
    return f"{prefix}.{n:04}".ljust(60, "x")


def contract(sends, reads, producers, count=FIELDS):
    need = {"message": "Event", "type": "string"}
    return {
        "sends": {"Event": {field(sends, n): {"type": "string"} for n in range(count)}},
        "reads": [
            need | {"producer": producers[n % len(producers)], "field": field(reads, n)}
            for n in range(count if producers else 0)
        ],
    }


def proposal(version, names=NAMES):
    return {"changes": {name: version for name in reversed(names)}}


def order_a_long_chain():
    chain = [f"link-{n}" for n in range(2000)]
    for at, name in enumerate(chain):
        previous = [chain[at - 1]] if at else []
        call("PUT", f"/services/{name}/versions/1", contract("old", "old", previous, count=1), 201)

    plan = call("POST", f"{TESTING}/plan", proposal("1", chain))
    assert [step["service"] for step in plan["order"]] == chain


def deploy_services_that_all_read_each_other():
    for at, name in enumerate(NAMES):
        path = f"/services/{name}/versions"
        call("PUT", f"{path}/layered", contract("old", "old", NAMES[:at]), 201)
        call("PUT", f"{path}/tangled", contract("old", "old", NAMES), 201)
        call("PUT", f"{path}/renamed", contract("new", "new", NAMES), 201)
        call("PUT", f"{path}/broken", contract("new", "old", NAMES), 201)

    plan = call("POST", f"{PRODUCTION}/plan", proposal("layered"))
    assert [step["service"] for step in plan["order"]] == NAMES
    call("POST", f"{PRODUCTION}/deployments", proposal("tangled"))


def ask_for_the_largest_replies():
    assert len(call("GET", PRODUCTION)["running"]) == SERVICES
    assert len(call("GET", f"{PRODUCTION}/unused")["unused"]) == (SERVICES - 1) * FIELDS
    query = f"producer={NAMES[0]}&message=Event&field={field('old', 0)}"
    assert len(call("GET", f"{PRODUCTION}/readers?{query}")["readers"]) == SERVICES

    for route, status in [("plan", 200), ("deployments", 409)]:
        reply = call("POST", f"{PRODUCTION}/{route}", proposal("broken"), status)
        assert len(reply["breaks"]) == SERVICES * FIELDS

    # Each read of another service conflicts twice, once for either order of the pair.
    conflicts = call("POST", f"{PRODUCTION}/plan", proposal("renamed"))["conflicts"]
    assert len(conflicts) == 2 * (SERVICES - 1) * FIELDS


def list_unused_fields_with_both_environments_full():
    # In testing, each service reads all that the next one sends. That leaves the first one's fields,
    # and production reads some of those.
    for at, name in enumerate(NAMES):
        call("PUT", f"/services/{name}/versions/chained", contract("old", "old", NAMES[at + 1:at + 2]), 201)

    call("POST", f"{TESTING}/deployments", proposal("chained"))
    first = {"producer": NAMES[0], "message": "Event"}
    unread = [first | {"field": field("old", n)} for n in range(FIELDS) if n % SERVICES != 0]
    for environment in [TESTING, PRODUCTION]:
        assert call("GET", f"{environment}/unused")["unused"] == unread
        assert call("POST", f"{environment}/plan", proposal("chained"))["unused"] == unread


def run_four_versions_of_each_service():
    old, new = ([name, f"{name}-2", f"{name}-3", f"{name}-4"] for name in ["tangled", "renamed"])
    for versions, declared in [(old, contract("old", "old", NAMES)), (new, contract("new", "new", NAMES))]:
        for name in NAMES:
            for version in versions[1:]:
                call("PUT", f"/services/{name}/versions/{version}", declared, 201)

    for environment in [TESTING, PRODUCTION]:
        assert call("POST", f"{environment}/deployments", proposal(old))["running"] == proposal(old)["changes"]

    assert call("GET", PRODUCTION)["running"] == proposal(old)["changes"]
    assert len(call("GET", f"{PRODUCTION}/unused")["unused"]) == (SERVICES - 1) * FIELDS
    query = f"producer={NAMES[0]}&message=Event&field={field('old', 0)}"
    assert len(call("GET", f"{PRODUCTION}/readers?{query}")["readers"]) == 4 * SERVICES
    assert call("POST", f"{PRODUCTION}/plan", proposal(old))["verdict"] == "safe"

    for route, status in [("plan", 200), ("deployments", 409)]:
        mixed = proposal(old[:2] + new[:2])
        assert len(call("POST", f"{PRODUCTION}/{route}", mixed, status)["breaks"]) == 4 * SERVICES * FIELDS

    assert len(call("POST", f"{PRODUCTION}/plan", proposal(new))["conflicts"]) == 8 * (SERVICES - 1) * FIELDS


def roll_services_that_read_all_their_own_fields():
    own = [f"own-{n}" for n in range(4)]
    for name in NAMES:
        for version in own:
            call("PUT", f"/services/{name}/versions/{version}", contract("old", "old", [name]), 201)

    # Four other versions of each still run.
    rolling = proposal(own[1:]) | {"rolling": True}
    plan = call("POST", f"{PRODUCTION}/plan", rolling)
    assert plan["at_once"] == NAMES[::-1] and plan["overlap_breaks"] == []

    call("POST", f"{PRODUCTION}/deployments", proposal(own[:3]))
    steps = [{"service": name, "version": versions} for name in NAMES[::-1] for versions in [own, own[1:]]]
    assert call("POST", f"{PRODUCTION}/plan", rolling)["order"] == steps


def break_every_read_of_eight_versions():
    old, new = ([f"{name}-{n}" for n in range(4)] for name in ["own", "own-renamed"])
    for name in NAMES:
        for version in new:
            call("PUT", f"/services/{name}/versions/{version}", contract("new", "new", [name]), 201)

    call("POST", f"{PRODUCTION}/deployments", proposal(old))
    breaks = call("POST", f"{PRODUCTION}/plan", proposal(new) | {"rolling": True})["overlap_breaks"]
    assert len(breaks) == 8 * SERVICES * FIELDS
    assert [(each["consumer"], each["version"]) for each in breaks[::FIELDS]] == [
        (name, version) for name in NAMES[::-1] for version in old + new
    ]


server = start()
try:
    order_a_long_chain()
    deploy_services_that_all_read_each_other()
    server.kill()
    server.wait()
    server = start()
    ask_for_the_largest_replies()
    list_unused_fields_with_both_environments_full()
    run_four_versions_of_each_service()
    roll_services_that_read_all_their_own_fields()
    break_every_read_of_eight_versions()
    server.terminate()
    assert server.wait(30) == 0
finally:
    server.kill()
