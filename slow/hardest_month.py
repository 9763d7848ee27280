#!/usr/bin/env python3
"""Sends the built server, which PROGRAM names, the month that takes the most work to price.

There are eight kinds of pass, each of which spans all 1,000 rides. Meanwhile another rider's
reports shouldn't have to wait. It prints how long both took, and how long a correction does.
"""
import datetime, http.client, json, os, socket, subprocess, tempfile, threading, time

RIDES = 1000
MONTH = datetime.datetime(2026, 1, 1, tzinfo=datetime.timezone.utc)
TARIFF = {
    "fares": [{"name": "single", "price_cents": 300, "included_minutes": 1}],
    "passes": [
        {"name": f"pass {n}", "price_cents": 1000 + 500 * n, "included_minutes": 10 * (n + 1),
         "valid_minutes": 44640 - n}
        for n in range(8)
    ],
    "extra_minute_cents": 10,
}

with socket.create_server(("127.0.0.1", 0)) as probe:
    PORT = probe.getsockname()[1]


def call(method, path, body=None, token=None):
    headers = {"content-type": "application/json"}
    if token:
        headers["authorization"] = f"Bearer {token}"
    connection = http.client.HTTPConnection("127.0.0.1", PORT, timeout=60)
    connection.request(method, path, body and json.dumps(body), headers)
    response = connection.getresponse()
    return response.status, json.load(response)


def report(dock, rider, id, number, expected=201):
    """Reports a ride, and returns how many seconds that took."""
    start = MONTH + datetime.timedelta(minutes=number)
    end = start + datetime.timedelta(minutes=number * 37 % 80)
    ride = {"id": id, "rider": rider["id"], "started_at": start.isoformat(), "ended_at": end.isoformat()}
    began = time.monotonic()
    status, reply = call("POST", "/rides", ride, dock)
    assert status == expected, (id, status, reply)
    return time.monotonic() - began


def run():
    city = call("POST", "/login", {"name": "city", "password": "a long password"})[1]["token"]
    assert call("PUT", "/tariffs/2026-01", TARIFF, city)[0] == 200
    dock = call("POST", "/docks/pier/key", None, city)[1]["key"]
    ann, bo = (call("POST", "/join", {"name": name, "password": "a long password"})[1]
               for name in ("ann", "bo"))

    for number in range(RIDES - 20):
        report(dock, ann, f"ann {number}", number)

    # The last rides are the slowest, and they come from four docks at once.
    times, others = [], []
    def finish(first):
        for number in range(first, RIDES, 4):
            times.append(report(dock, ann, f"ann {number}", number))
    docks = [threading.Thread(target=finish, args=(RIDES - 20 + n,)) for n in range(4)]
    for thread in docks:
        thread.start()
    while any(thread.is_alive() for thread in docks) and len(others) < 200:
        others.append(report(dock, bo, f"bo {len(others)}", len(others)))
        time.sleep(0.1)
    for thread in docks:
        thread.join()

    report(dock, ann, "one too many", RIDES, expected=409)
    bill = call("GET", "/me/bills/2026-01", None, ann["token"])[1]
    assert len(bill["rides"]) == RIDES and bill["total_cents"] == 4500, bill["total_cents"]
    print(f"slowest report: {max(times):.2f} s; another rider's: {max(others):.2f} s")

    # A correction searches the whole month again.
    for fix in ({"ended_at": (MONTH + datetime.timedelta(minutes=2)).isoformat()}, {"void": True}):
        began = time.monotonic()
        status, reply = call("POST", "/corrections", {"ride": "ann 1", "reason": "x" * 200} | fix, city)
        assert status == 201 and reply["refund_cents"] == 0, (status, reply)
        print(f"a correction: {time.monotonic() - began:.2f} s")
    report(dock, ann, "one too many", RIDES)


with tempfile.TemporaryDirectory() as data:
    settings = {"PORT": str(PORT), "DATA": data, "OPERATOR_NAME": "city",
                "OPERATOR_PASSWORD": "a long password"}
    server = subprocess.Popen([os.environ["PROGRAM"]], env=os.environ | settings,
                              stdout=subprocess.PIPE, stderr=subprocess.DEVNULL)
    try:
        server.stdout.readline()
        run()
    finally:
        server.terminate()
        server.wait()
