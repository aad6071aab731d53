"""What the scripts share: starting the built program, and calling it."""
import contextlib
import http.client
import json
import os
import pathlib
import subprocess
import time
from decimal import Decimal

ADMIN = "the admin's token for scripts"
README = pathlib.Path(__file__).resolve().parent.parent / "README.md"


def readme_section(heading):
    """The text from this heading, such as "## Backups", to the next of its level."""
    _, found, rest = README.read_text().partition(f"\n{heading}\n")
    assert found, f"README.md has nothing under {heading!r}"
    return rest.partition(f"\n{heading.split()[0]} ")[0]


def send_for_bytes(method, path, body=None, token=ADMIN):
    connection = http.client.HTTPConnection("127.0.0.1", int(os.environ["PORT"]), timeout=60)
    headers = {"authorization": f"Bearer {token}", "content-type": "application/json"}
    connection.request(method, path, None if body is None else json.dumps(body), headers)
    reply = connection.getresponse()
    text = reply.read()
    connection.close()
    return reply.status, text


def send(method, path, body=None, token=ADMIN):
    status, text = send_for_bytes(method, path, body, token)
    return status, json.loads(text, parse_float=Decimal) if text.startswith(b"{") else None


def call(method, path, body=None, status=204, token=ADMIN):
    got, reply = send(method, path, body, token)
    assert got == status, (method, path, got, str(reply)[:300])
    return reply


def wait_until_up():
    for _ in range(300):
        try:
            return call("GET", "/healthz", status=200)
        except ConnectionError:
            time.sleep(0.1)
    raise SystemExit("the server didn't start")


@contextlib.contextmanager
def running_server(program=None):
    server = subprocess.Popen([program or os.environ["PROGRAM"]],
                              env=os.environ | {"ADMIN_TOKEN": ADMIN}, stderr=open("server.log", "w"))
    try:
        wait_until_up()
        yield
    finally:
        server.terminate()
        server.wait()


def add_account(name, role):
    return call("POST", "/accounts", {"name": name, "role": role}, 201)["id"]


def new_token(account):
    return call("POST", f"/accounts/{account}/token", status=201)["token"]


def put_part(code, cost, suppliers):
    call("PUT", f"/parts/{code}", {
        "name": code, "estimated_cost": cost, "supplier": suppliers[0] if suppliers else None,
        "approved_suppliers": suppliers,
    })


def put_assembly(code, own_value, parts, subassemblies, tariff_code="854232"):
    call("PUT", f"/assemblies/{code}", {
        "name": code, "made_in": "JP", "tariff_code": tariff_code, "own_value": own_value,
        "parts": parts, "subassemblies": subassemblies,
    })


def enter_example():
    """README.md's example, whose card qualifies at 52.5%. Returns its supplier's id and token."""
    kofu = add_account("Kofu Silicon", "supplier")
    token = new_token(kofu)
    call("PUT", "/agreements/rcep",
         {"name": "RCEP", "countries": ["JP", "KR", "CN"], "threshold": 40, "rolls_up": True})
    for part, origin, cost in [("die", "JP", 20), ("controller", "TW", 50)]:
        put_part(part, cost, [kofu])
        call("PUT", f"/declarations/{part}", {"origin": origin, "cost": cost}, token=token)
    put_part("shell", 95, [])
    put_assembly("package", 10, {"die": 2, "controller": 1}, {})
    put_assembly("card", 5, {"shell": 1}, {"package": 1}, "852351")
    return kofu, token


def wording(agreement, product, importer="Busan Media"):
    return {"agreement": agreement, "product": product, "importer": importer,
            "from": "2027-04-01", "until": "2028-03-31"}
