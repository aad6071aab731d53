#!/usr/bin/env python3
"""Upgrades from real earlier releases, and goes back to them. Building those takes a minute or more,
and needs git's history, so the gate doesn't run this. Build, and then:

    export PROGRAM=tmp/main PORT=8080 PYTHONPATH=test DATA=$(mktemp -d)
    kit/bin/with-database slow/releases.py
"""
import os
import subprocess
import tempfile

from client import (ADMIN, add_account, call, enter_example, new_token, running_server,
                    send_for_bytes, wording)

BEFORE_INDIRECT_PARTS, WITH_INDIRECT_PARTS = "e25afd0", "c2d3a87"


def build(commit, folder):
    subprocess.run(f"git archive --prefix={commit}/ {commit} | tar -x -C {folder}", shell=True, check=True)
    subprocess.run(["stet", "build"], cwd=f"{folder}/{commit}", check=True, capture_output=True)
    return f"{folder}/{commit}/tmp/main"


def answers():
    paths = ["", "/1", "/2", "/1/check", "/2/check"]
    return [send_for_bytes("GET", f"/statements{path}") for path in paths]


def expect_refusal(program):
    ended = subprocess.run([program], env=os.environ | {"ADMIN_TOKEN": ADMIN}, timeout=30,
                           capture_output=True, text=True)
    assert ended.returncode != 0 and "add_agreement_indirect_parts" in ended.stderr, ended
    assert "ready" not in ended.stdout


with tempfile.TemporaryDirectory() as folder:
    too_old, previous = build(BEFORE_INDIRECT_PARTS, folder), build(WITH_INDIRECT_PARTS, folder)
    with running_server(previous):
        _, kofu = enter_example()
        desk = new_token(add_account("Desk A", "staff"))
        for _ in range(2):
            call("POST", "/statements", wording("rcep", "card", " "), 201)
        call("POST", "/statements/1/revocation", {"reason": " "})
        before = answers()

    # The previous release knows every term, so it still starts, and it doesn't let the older one in.
    for program in [None, previous]:
        with running_server(program):
            assert answers() == before
        expect_refusal(too_old)

    with running_server():
        assert answers() == before
        call("GET", "/declarations", status=200, token=kofu)
        call("POST", "/statements/2/revocation", {"reason": "No importer"}, token=desk)
print("ok")
