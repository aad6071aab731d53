#!/usr/bin/env python3
"""Many staff list 2,000 statements at once, over the densest products of 40 parts, and each under
an agreement of its own with the longest list of indirect parts. Entering them takes a minute, so the
gate doesn't run this. Build, and then:

    export PROGRAM=tmp/main PORT=8080 PYTHONPATH=test DATA=$(mktemp -d)
    kit/bin/with-database slow/deep_lists.py
"""
import time
from concurrent.futures import ThreadPoolExecutor

from client import add_account, call, put_assembly, put_part, running_server, wording

STATEMENTS, PRODUCTS, PARTS, STAGES, SUPPLIERS, CALLERS = 2000, 200, 40, 100, 20, 24


def list_lost(_=None):
    assert call("GET", "/statements?standing=lost", status=200)["items"] == []


with running_server():
    ids = [add_account("A supplier", "supplier") for _ in range(SUPPLIERS)]
    for n in range(PRODUCTS):
        parts = {f"p{n}-{k}": 1 for k in range(PARTS)}
        for code in parts:
            put_part(code, 1, ids)
        for m in range(STAGES - 1):
            put_assembly(f"m{n}-{m}", 100, parts, {})
        put_assembly(f"card{n}", 0, parts, {f"m{n}-{m}": 1 for m in range(STAGES - 1)})

    for n in range(STATEMENTS):
        call("PUT", f"/agreements/a{n}", {
            "name": "A pact", "countries": ["JP"], "threshold": 40, "rolls_up": True,
            "indirect_parts": [f"{n}-{k}".zfill(64) for k in range(200)],
        })
        call("POST", "/statements", wording(f"a{n}", f"card{n % PRODUCTS}"), 201)

    began = time.monotonic()
    list_lost()
    took = time.monotonic() - began
    print(f"one list: {took:.2f} s")
    assert took < 5

    with ThreadPoolExecutor(CALLERS) as pool:
        list(pool.map(list_lost, range(CALLERS)))
    print(f"{CALLERS} at once: {time.monotonic() - began - took:.2f} s")
