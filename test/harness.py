"""What the scripts here share: starting the built server, and calling it."""
import contextlib
import http.client
import json
import os
import subprocess
import time

# These are the limits on a site's open experiments, and on one plan.
EXPERIMENTS, VARIANTS, EDITS = 40, 8, 100
slowest = {}


class Refused(Exception):
    def __init__(self, route, status, text):
        super().__init__(route, status, text)
        self.status = status


def call(token, method, path, body=None):
    connection = http.client.HTTPConnection("127.0.0.1", int(os.environ["PORT"]), timeout=60)
    headers = {"content-type": "application/json"}
    if token:
        headers["authorization"] = "Bearer " + token
    sent = None if body is None else json.dumps(body, separators=(",", ":"))
    began = time.monotonic()
    connection.request(method, path, sent, headers)
    response = connection.getresponse()
    text = response.read()
    connection.close()
    route = method + " " + "/".join(part for part in path.split("/") if len(part) < 20)
    slowest[route] = max(slowest.get(route, 0), time.monotonic() - began)
    if response.status >= 300:
        raise Refused(route, response.status, text)
    return json.loads(text) if text else None


def open_site(owner, name, first_pages):
    site = "/sites/" + call(owner, "POST", "/sites", {"name": name})["id"]
    call(owner, "PUT", site + "/people/cy", {"role": "client"})
    call(owner, "PUT", site + "/pages", {"revision": 0, "pages": first_pages})
    return site


def run_plan(owner, client, site, planned, exclude=()):
    experiment = call(owner, "POST", site + "/experiments", planned)["id"]
    path = f"{site}/experiments/{experiment}"
    seen = call(client, "GET", path + "/preview")["fingerprint"]
    call(client, "POST", path + "/approve", {"fingerprint": seen})
    call(owner, "POST", path + "/launch", {"exclude": exclude})
    return experiment


@contextlib.contextmanager
def running_server(names=("ann", "cy")):
    """Signs these people up, and gives their tokens."""
    with open("server.log", "w") as log:
        server = subprocess.Popen([os.environ["PROGRAM"]], stdout=subprocess.PIPE, stderr=log)
    try:
        assert server.stdout.readline(), "the server didn't start"
        yield [
            call(None, "POST", "/join", {"name": name, "password": "a long password"})["token"]
            for name in names
        ]
    finally:
        server.terminate()
        server.wait()
        for route, seconds in slowest.items():
            print(f"{seconds * 1000:6.0f} ms  {route}")
