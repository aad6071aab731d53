#!/usr/bin/env python3
"""Sends the built program the largest things that it allows, and then one more than that."""
import itertools
import string
import time
from concurrent.futures import ThreadPoolExecutor

from client import add_account, call, new_token, put_assembly, put_part, running_server, wording

PARTS, ASSEMBLIES, LINES, SUPPLIERS, INDIRECT = 500, 100, 5000, 20, 200


def put_agreement(code, threshold, rolls_down=False):
    pairs = ["".join(pair) for pair in itertools.product(string.ascii_uppercase, repeat=2)]
    call("PUT", f"/agreements/{code}", {
        "name": "n" * 200, "countries": pairs[:300], "threshold": threshold, "rolls_up": True,
        "rolls_down": rolls_down,
        "tariff_thresholds": {f"{n:06}": 50 for n in range(4500)} | {"8542": 50},
    })


def put_listing(codes):
    """The longest list doesn't fit in one body with all of those tariff thresholds."""
    call("PUT", "/agreements/listing", {
        "name": "n" * 200, "countries": ["JP"], "threshold": 100, "rolls_up": True,
        "tariff_thresholds": {"8542": 50}, "indirect_parts": codes,
    })
    assert call("GET", "/agreements/listing", status=200)["indirect_parts"] == codes


def worksheet(agreement, product, status=200):
    began = time.monotonic()
    sheet = call("GET", f"/agreements/{agreement}/worksheets/{product}", status=status)
    print(f"{product} under {agreement}: {time.monotonic() - began:.2f} s")
    for stage in sheet.get("stages", []):
        assert stage["value"]["local"] + stage["value"]["foreign"] == stage["value"]["total"]
    return sheet


def expect_too_large(product, things):
    refusal = worksheet("easy", product, status=422)
    assert refusal["code"] == "bill_too_large" and things in refusal["error"], refusal
    assert call("POST", "/statements", wording("easy", product), 422) == refusal


def try_largest_statement(sheet):
    began = time.monotonic()
    assert call("POST", "/statements", wording("easy", "card", "n" * 200), 201) == {"number": 1}
    kept = call("GET", "/statements/1", status=200)
    assert kept["terms"] == call("GET", "/agreements/easy", status=200)
    assert kept["stages"] == [stage | {"name": stage["assembly"]} for stage in sheet["stages"]]
    assert kept["parts"] == [part | {"name": part["part"], "supplier_name": "supplier 0"}
                             for part in sheet["parts"]]
    assert call("GET", "/statements/1/check", status=200) == {
        "standing": "holds", "changes": {"terms": False, "parts": [], "assemblies": []}}
    assert len(call("GET", "/statements?standing=holds", status=200)["items"]) == 1
    print(f"its statement issued, read, checked and listed: {time.monotonic() - began:.2f} s")


def try_longest_list(hard):
    put_listing([f"{n:064}" for n in range(INDIRECT)])
    assert worksheet("listing", "card") == hard

    # These include every part that the card itself lists, so it's wholly local.
    codes = [f"p{n}" for n in range(INDIRECT)]
    put_listing(codes)
    sheet = worksheet("listing", "card")
    assert {part["part"] for part in sheet["parts"] if part["value"]["local"]} == set(codes)
    assert sheet["qualifies"] and sheet["stages"][-1]["local_percent"] == 100

    number = call("POST", "/statements", wording("listing", "card"), 201)["number"]
    assert call("GET", f"/statements/{number}", status=200)["terms"]["indirect_parts"] == codes
    put_listing(codes[::-1])
    assert call("GET", f"/statements/{number}/check", status=200) == {
        "standing": "holds", "changes": {"terms": False, "parts": [], "assemblies": []}}


def enter_parts():
    """Every supplier declares every part, four at a time. Only the last one's are local."""
    ids = [add_account(f"supplier {n}", "supplier") for n in range(SUPPLIERS)]
    for n in range(PARTS):
        put_part(f"p{n}", 1, ids)

    def declare_all(supplier):
        token = new_token(supplier)
        declared = {"origin": "JP" if supplier == ids[-1] else "TW", "cost": 1}
        for n in range(PARTS):
            call("PUT", f"/declarations/p{n}", declared, token=token)
        assert len(call("GET", "/declarations", status=200, token=token)["items"]) == 100

    with ThreadPoolExecutor(4) as pool:
        list(pool.map(declare_all, ids))
    return ids


def try_largest_bill(current_supplier, local_supplier):
    """A rise in any part tips the subassemblies one at a time, so each is judged many times."""
    put_assembly("a0", 0, {f"p{n}": 1 for n in range(PARTS)}, {})
    for n in range(1, ASSEMBLIES - 1):
        put_assembly(f"a{n}", 600 + n, {f"p{k}": 1 for k in range(43)}, {"a0": 1})
    inner = {f"a{n}": 1 for n in range(1, ASSEMBLIES - 1)}
    spare_lines = LINES - PARTS - 45 * len(inner)

    def put_card(part_lines, subassemblies=inner):
        parts = {f"p{n}": 1 for n in range(part_lines)}
        put_assembly("card", 100_000_000, parts, subassemblies, "852351")

    put_card(spare_lines)
    easy = worksheet("easy", "card")
    assert len(easy["stages"]) == ASSEMBLIES and len(easy["price_rises"]) == PARTS
    assert sum(len(stage["lines"]) for stage in easy["stages"]) == LINES
    try_largest_statement(easy)

    # The innermost one fails, but has no local value to lose.
    rolled_down = worksheet("rolled-down", "card")
    assert rolled_down["stages"] == easy["stages"] and len(rolled_down["price_rises"]) == PARTS

    # The subassemblies roll up, so only the parts that the card itself lists are foreign.
    hard = worksheet("hard", "card")
    assert not hard["qualifies"] and hard["supplier_changes"] == []
    try_longest_list(hard)

    put_card(1)
    assert worksheet("hard", "card")["supplier_changes"] == [
        {"part": "p0", "supplier": local_supplier, "origin": "JP", "cost": 1}]

    # Once every part is withdrawn, roll-up makes none of them local.
    token = new_token(current_supplier)
    for n in range(PARTS):
        call("DELETE", f"/declarations/p{n}", token=token)
    sources = call("GET", "/parts/p0", status=200)["sources"]
    assert [source["withdrawn_cost"] for source in sources] == [1] + [None] * (SUPPLIERS - 1)
    put_card(spare_lines)
    card = worksheet("rolled-down", "card")["stages"][-1]
    assert card["undeclared"] == card["value"]["foreign"] == spare_lines + (PARTS + 43) * len(inner)
    changes = call("GET", "/statements/1/check", status=200)["changes"]
    assert changes["parts"] == sorted(f"p{n}" for n in range(PARTS))

    put_card(spare_lines + 1)
    expect_too_large("card", "lines")
    assert call("GET", "/statements/1/check", status=200)["standing"] == "unknown"
    call("POST", "/statements/1/revocation", {"reason": "r" * 200})
    put_assembly("box", 0, {}, {"card": 1})
    expect_too_large("box", "assemblies")
    put_part("dearest", 100_000_000, [])
    put_assembly("box", 0, {"dearest": 1}, {"a0": 1})
    expect_too_large("box", "parts")


def try_largest_amount():
    put_assembly("box", 100_000_000, {"dearest": 999_999}, {})
    box = worksheet("easy", "box")["stages"][0]
    assert box["value"]["total"] == 10 ** 14 and box["undeclared"] == 10 ** 14 - 100_000_000
    put_assembly("box", 100_000_000, {"dearest": 1_000_000}, {})
    expect_too_large("box", "pieces")


with running_server():
    put_agreement("easy", 40)
    put_agreement("hard", 100)
    put_agreement("rolled-down", 40, rolls_down=True)
    assert len(call("GET", "/agreements/easy", status=200)["tariff_thresholds"]) == 4501
    suppliers = enter_parts()
    try_largest_bill(suppliers[0], suppliers[-1])
    try_largest_amount()
