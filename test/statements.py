#!/usr/bin/env python3
"""Lists 2,000 statements over 200 products of 40 parts, and issues many at once."""
import itertools
import threading
import time
from concurrent.futures import ThreadPoolExecutor

from client import add_account, call, new_token, put_assembly, put_part, running_server, send, wording

PRODUCTS, PARTS, AGREEMENTS = 200, 40, 10
LAST = PRODUCTS - 1


def at_once(callers, action, items):
    with ThreadPoolExecutor(callers) as pool:
        return list(pool.map(action, items))


def declare(part, origin, cost):
    call("PUT", f"/declarations/{part}", {"origin": origin, "cost": cost}, token=token)


def enter_product(n):
    """No part is shared. Each of its four modules is half local, so the first part can tip it."""
    for k in range(PARTS):
        put_part(f"p{n}-{k}", 1, [supplier])
        declare(f"p{n}-{k}", "JP" if k % 2 else "TW", 1)
    for m in range(4):
        put_assembly(f"m{n}-{m}", 0, {f"p{n}-{k}": 1 for k in range(10 * m, 10 * m + 10)}, {})
    put_assembly(f"card{n}", 0, {}, {f"m{n}-{m}": 1 for m in range(4)})


def page(query):
    began = time.monotonic()
    found = call("GET", f"/statements?{query}", status=200)
    took = time.monotonic() - began
    print(f"{query[:40]}: {took:.2f} s")
    assert took < 5
    return found


def numbers(query):
    return [item["number"] for item in page(query)["items"]]


def try_long_list():
    """No two statements have the same agreement and product, so each has to be judged."""
    pairs = itertools.product(range(AGREEMENTS), range(PRODUCTS))
    for number, (a, n) in enumerate(pairs, 1):
        assert call("POST", "/statements", wording(f"a{a}", f"card{n}"), 201)["number"] == number

    assert numbers("standing=lost") == numbers("standing=unknown") == []
    assert numbers("on=2027-04-01") == list(range(1, 101))
    after = page("standing=holds")["next"]
    assert numbers(f"standing=holds&after={after}") == list(range(101, 201))

    declare(f"p{LAST}-0", "TW", 1000)
    lost = [PRODUCTS * (a + 1) for a in range(AGREEMENTS)]
    assert numbers("standing=lost") == lost

    # A request's head has up to 32 KB.
    assert numbers("&" * 31_000 + "standing=lost") == lost
    call("GET", "/statements?" + "x&" * 15_500, status=400)
    for name in ["agreement", "product"]:
        refusal = call("GET", f"/statements?standing=lost&{name}={'x' * 64}", status=422)
        assert refusal["code"] == f"unknown_{name}"
    call("POST", "/statements", wording("a0", "card0", "\u3000" * 200), 400)


def try_issuing_at_once(callers):
    """The supplier keeps making the product fail and qualify again."""
    is_done = threading.Event()

    def keep_changing():
        while not is_done.is_set():
            for cost in [1000, 1]:
                declare("p0-0", "TW", cost)

    with ThreadPoolExecutor(1) as pool:
        changing = pool.submit(keep_changing)
        try:
            replies = at_once(callers, lambda _: send("POST", "/statements", wording("a0", "card0")),
                              range(5 * callers))
        finally:
            is_done.set()
        changing.result()

    for status, reply in replies:
        assert status == 201 or (status, reply["code"]) == (409, "not_qualifying"), reply
    issued = sorted(reply["number"] for status, reply in replies if status == 201)
    first = PRODUCTS * AGREEMENTS + 1
    assert issued and issued == list(range(first, first + len(issued)))
    call("GET", f"/statements/{first + len(issued)}", status=404)
    for number in issued:
        kept = call("GET", f"/statements/{number}", status=200)
        assert kept["parts"][0]["value"]["total"] == 1 and kept["stages"][-1]["local_percent"] == 100
    print(f"{len(issued)} of {len(replies)} were issued")


with running_server():
    supplier = add_account("Kofu Silicon", "supplier")
    token = new_token(supplier)
    for a in range(AGREEMENTS):
        call("PUT", f"/agreements/a{a}", {
            "name": "A pact", "countries": ["JP"], "threshold": 40 + a, "rolls_up": True,
            "tariff_thresholds": {f"{n:06}": 50 for n in range(1000)},
            "indirect_parts": [f"{n:064}" for n in range(200)],
        })
    at_once(2, enter_product, range(PRODUCTS))
    try_long_list()
    try_issuing_at_once(20)
