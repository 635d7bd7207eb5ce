#!/usr/bin/env python3
"""Runs the built server on a long record and the largest requests, and kills it partway."""
import datetime, json, math, os, subprocess, sys, time, urllib.error, urllib.request

YEARS = int(os.environ.get("YEARS", "10"))
TOKEN = "a-long-token-for-the-script"
START = datetime.datetime(2026 - YEARS, 1, 1, tzinfo=datetime.timezone.utc)
DAYS = (datetime.datetime(2026, 1, 1, tzinfo=datetime.timezone.utc) - START).days
STEPS = DAYS * 96  # one height every 15 minutes
BATCH = 10_000
WIDEST = "from=1900-01-01&to=2199-12-31"


def start():
    env = dict(os.environ, HYDROLOGISTS=f"hana:{TOKEN}")
    server = subprocess.Popen([os.environ["PROGRAM"]], env=env, stdout=subprocess.PIPE)
    assert server.stdout.readline(), "the server didn't start"
    return server


def call(method, path, body=None, status=200, signed_in=False):
    headers = {"content-type": "application/json"}
    if signed_in or method != "GET" or path.endswith("/visits"):
        headers["authorization"] = f"Bearer {TOKEN}"
    data = None if body is None else json.dumps(body).encode()
    url = f"{os.environ['URL']}/stations/{path}".rstrip("/")
    request = urllib.request.Request(url, data, headers, method=method)
    began = time.monotonic()
    try:
        reply = urllib.request.urlopen(request, timeout=60)
    except urllib.error.HTTPError as error:
        reply = error
    text = reply.read()
    assert reply.status == status, (method, path, reply.status, text[:300])
    if time.monotonic() - began > 0.1:
        print(f"{time.monotonic() - began:.2f} s: {method} {path[:80]}", file=sys.stderr)
    return json.loads(text)


def when(step):
    return (START + datetime.timedelta(minutes=15 * step)).isoformat().replace("+00:00", "Z")


def true_mm(step):
    """A wet season and a dry one, with a storm every 23 days."""
    since_storm = (step % (23 * 96)) / 96
    season = 1 + math.cos(2 * math.pi * step / 96 / 365.25)
    return round(200 + 150 * season + 2000 * season * since_storm * math.exp(-2 * since_storm))


def true_flow(mm):
    return round(2 * (mm / 1000) ** 2, 6)


def drift_mm(step):
    """The logger creeps up and down by 30 mm, and turns at each monthly visit."""
    return round(abs(step % 5760 - 2880) / 96)


def post_record():
    call("PUT", "mill", {"name": "Mill Creek"}, 201)
    points = [{"height_m": mm / 1000, "flow_m3s": true_flow(mm)} for mm in range(10_000)]
    for year in range(YEARS):
        call("PUT", f"mill/curves/{when(year * 365 * 96)}", {"points": points}, 201)
    heights = [{"at": when(i), "height_m": (true_mm(i) + drift_mm(i)) / 1000} for i in range(STEPS + 1)]
    call("POST", "mill/heights", {"heights": heights[: BATCH + 1]}, 400)
    for first in range(0, len(heights), BATCH):
        call("POST", "mill/heights", {"heights": heights[first : first + BATCH]})
    for step in [*range(0, STEPS, 2880), STEPS]:
        call("POST", "mill/visits", {"at": when(step), "ruler_m": true_mm(step) / 1000}, 201)


def check_reports():
    flows = [true_flow(true_mm(step)) for step in range(STEPS + 1)]
    volume = 900 * (sum(flows) - (flows[0] + flows[-1]) / 2)
    years = call("GET", "mill/seasons?start=01-01&to=2025-12-31")["seasons"]
    assert [year["coverage_percent"] for year in years] == [100] * YEARS

    # Left uncorrected, the drift would add several percent.
    assert abs(sum(year["measured_volume_m3"] for year in years) / volume - 1) < 0.001

    days = call("GET", f"mill/days?{WIDEST}")["days"]
    assert len(days) == 109_573 and sum(day["well_covered"] for day in days) == DAYS
    assert all(day["min_m3s"] <= day["mean_m3s"] <= day["max_m3s"] for day in days if day["mean_m3s"] is not None)
    assert len(call("GET", f"mill/seasons?{WIDEST}")["seasons"]) == 1201
    peaks = call("GET", f"mill/peaks?{WIDEST}&limit=1000")["peaks"]
    assert abs(peaks[0]["flow_m3s"] / max(flows) - 1) < 0.002
    lows = call("GET", f"mill/low-flows?{WIDEST}&limit=1000")
    assert lows["driest_weeks"][0]["from"][5:7] in ("06", "07")
    assert call("GET", f"mill/exceedance?{WIDEST}")["days_counted"] == DAYS
    assert len(call("GET", "mill/curves")["curves"]) == YEARS
    assert call("GET", "mill/visits")["visits"][0]["correction_m"] == -0.03

    page = call("GET", f"mill/heights?limit={BATCH}")
    assert len(page["heights"]) == BATCH and page["next"]
    removal = call("DELETE", f"mill/heights?from={when(0)}&to={when(STEPS)}")
    assert removal == {"removed": BATCH, "more": True}


def check_greatest_flow():
    """The steepest curve, extended to the greatest corrected height, for a whole leap year."""
    call("PUT", "flood", {"name": "Flood", "max_gap_minutes": 1440}, 201)
    points = [{"height_m": -100, "flow_m3s": 0}, {"height_m": -99.999, "flow_m3s": 10_000}]
    call("PUT", "flood/curves/1900-01-01T00:00:00Z", {"points": points}, 201)
    days = [datetime.date(1904, 1, 1) + datetime.timedelta(n) for n in range(367)]
    heights = [{"at": f"{day}T00:00:00Z", "height_m": 100} for day in days]
    heights.append({"at": "1900-01-01T00:00:00Z", "height_m": -100})
    call("POST", "flood/heights", {"heights": heights})
    call("POST", "flood/visits", {"at": "1900-01-01T00:00:00Z", "ruler_m": 100, "checked": True}, 201)
    assert call("GET", "flood/seasons?start=01-01")["seasons"][4]["measured_volume_m3"] == 4e9 * 86_400 * 366
    assert call("GET", "flood/low-flows")["driest_weeks"][0]["mean_m3s"] == 4e9

    # The flow doubled between 1900 and 1904, and a flat top peaks once.
    peaks = call("GET", "flood/peaks?storm_days=30")["peaks"]
    assert [(it["at"], it["flow_m3s"], it["near_gap"]) for it in peaks] == [("1904-01-01T00:00:00Z", 4e9, True)]


def check_mishaps():
    """A full batch of error codes, and a logger that's moved from one end of the range to the other."""
    call("PUT", "pond", {"name": "Pond"}, 201)
    codes = [{"at": when(i), "height_m": -(10**140)} for i in range(BATCH)]
    assert call("POST", "pond/heights", {"heights": codes})["skipped"] == [when(i) for i in range(BATCH)]

    heights = [{"at": when(i), "height_m": 100 if i // 10 % 2 else -100} for i in range(BATCH)]
    assert call("POST", "pond/heights", {"heights": heights})["added"] == BATCH
    for step in range(0, BATCH, 10):
        call("POST", "pond/visits", {"at": when(step), "ruler_m": 100, "logger_moved": True}, 201)
        assert call("POST", "pond/visits", {"at": when(step + 5), "ruler_m": -100}, 201)["doubtful"]
    assert [it["doubtful"] for it in call("GET", "pond/visits")["visits"]] == [False, True] * (BATCH // 10)
    listed = call("GET", f"pond/heights?limit={BATCH}")["heights"]
    assert [it["height_m"] + it["correction_m"] for it in listed] == [100] * BATCH


def check_latest_visits():
    """The stations so far, and a thousand more whose latest visits have the longest note."""
    latest = {id: call("GET", f"{id}/visits")["visits"][-1] for id in ["flood", "mill", "pond"]}
    assert call("GET", "pond", signed_in=True)["latest_visit"] == latest["pond"]
    assert call("PUT", "pond", {"name": "Pond"})["latest_visit"] == latest["pond"]
    for id in [f"mill-{n}" for n in range(1000)]:
        call("PUT", id, {"name": "\1" * 200}, 201)
        latest[id] = call("POST", f"{id}/visits", {"at": when(0), "ruler_m": 1, "note": id.ljust(2000, "\1")}, 201)
    assert {it["id"]: it["latest_visit"] for it in call("GET", "", signed_in=True)["stations"]} == latest
    assert not any("latest_visit" in it for it in call("GET", "")["stations"])


def check_long_heights():
    """A full batch of over-precise and unreadable heights, and single ones that fill a request."""
    call("PUT", "weir", {"name": "Weir"}, 201)
    kinds = ["0.5004" + "9" * 220, "0.5005" + "0" * 220, "NAN" * 75, None, 0.1 + 0.2]
    heights = [{"at": when(i), "height_m": kinds[i % 5]} for i in range(BATCH)]
    skipped = call("POST", "weir/heights", {"heights": heights})["skipped"]
    assert skipped == [when(i) for i in range(BATCH) if i % 5 in (2, 3)]

    nines = "9" * 1_999_900
    for i, height in enumerate([f"0.{nines}", f"1e-{nines}", f"1e{nines}", nines, f"0.{nines}?"]):
        call("POST", "weir/heights", {"heights": [{"at": when(BATCH + i), "height_m": height}]})
    listed = call("GET", f"weir/heights?limit={BATCH}")["heights"]
    assert [it["height_m"] for it in listed] == [0.5, 0.501, 0.3] * (BATCH // 5) + [1, 0]


def check_set_asides():
    """A set-aside for each of mill's days, with the longest reason, and one for the rest of time."""
    for day in range(DAYS):
        call("PUT", f"mill/set-asides/{when(96 * day)}", {"to": when(96 * day + 95), "reason": "r" * 2000}, 201)
    call("PUT", f"mill/set-asides/{when(STEPS)}", {"to": "2199-12-31T23:59:59Z", "reason": "\1" * 2000}, 201)
    assert len(call("GET", "mill/set-asides")["set_asides"]) == DAYS + 1
    assert all(day["max_m3s"] is None for day in call("GET", f"mill/days?{WIDEST}")["days"])
    assert all(visit["correction_m"] is None for visit in call("GET", "mill/visits")["visits"])
    assert [it["set_aside"] for it in call("GET", f"mill/heights?limit={BATCH}")["heights"]] == [True] * BATCH


def check_fills():
    """The greatest fill for every day from 1900 through 2025, with the longest basis."""
    first = datetime.date(1900, 1, 1)
    count = (datetime.date(2026, 1, 1) - first).days
    fills = [{"date": str(first + datetime.timedelta(n)), "flow_m3s": 10_000} for n in range(count)]
    for at in range(0, count, 1000):
        call("POST", "mill/fills", {"basis": "b" * 2000, "fills": fills[at : at + 1000]})
    assert call("POST", "mill/fills", {"basis": "\1" * 2000, "fills": fills[:1000]})["replaced"] == 1000
    assert len(call("GET", "mill/fills")["fills"]) == count

    years = call("GET", "mill/seasons?start=01-01&to=2025-12-31")["seasons"]
    assert sum(year["total_volume_m3"] for year in years) == 10_000 * 86_400 * count
    assert sum(day["filled"] for day in call("GET", f"mill/days?{WIDEST}")["days"]) == count
    assert call("GET", f"mill/exceedance?{WIDEST}&filled=true")["days_filled"] == count
    assert call("DELETE", f"mill/fills?{WIDEST}") == {"removed": count}

    # Here each of those days is also measured as dry for six hours, which is enough to set a record.
    call("PUT", "wash", {"name": "Wash", "max_gap_minutes": 360, "min_coverage_percent": 25}, 201)
    points = [{"height_m": 0, "flow_m3s": 0}, {"height_m": 1, "flow_m3s": 1}]
    call("PUT", "wash/curves/1900-01-01T00:00:00Z", {"points": points}, 201)
    for at in range(0, count, 1000):
        some = fills[at : at + 1000]
        heights = [{"at": f"{it['date']}T0{hour}:00:00Z", "height_m": 0} for it in some for hour in (0, 6)]
        call("POST", "wash/heights", {"heights": heights})
        call("POST", "wash/fills", {"basis": "b", "fills": some})
    lows = call("GET", f"wash/low-flows?{WIDEST}&limit=1000")
    for spells in [lows["driest_days"], lows["driest_weeks"]]:
        assert [(it["mean_m3s"], it["filled"]) for it in spells] == [(7500, True)] * 1000


server = start()
try:
    post_record()
    server.kill()
    server.wait()
    server = start()
    check_reports()
    check_greatest_flow()
    check_mishaps()
    check_latest_visits()
    check_long_heights()
    check_set_asides()
    check_fills()
    server.terminate()
    assert server.wait(30) == 0, "the server didn't stop cleanly"
finally:
    server.kill()
