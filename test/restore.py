#!/usr/bin/env python3
"""Backs up the database and restores it, by the commands in README.md."""
import itertools
import subprocess

from client import (add_account, call, enter_example, new_token, readme_section, running_server,
                    send_for_bytes, wording)


def follow_readme(heading):
    section = readme_section(f"### {heading}")
    subprocess.run(["sh", "-ec", section.split("```")[1].removeprefix("sh")], check=True)


def back_up():
    follow_readme("To back up")


def restore():
    # A script can't create a database, so it empties its own.
    subprocess.run('psql "$DATABASE_URL" -qc "drop owned by current_user"', shell=True, check=True)
    follow_readme("To restore")


def expect_status(status, tokens):
    for token in tokens:
        call("GET", "/declarations", status=status, token=token)


with running_server():
    kofu, first = enter_example()
    call("POST", "/statements", wording("rcep", "card"), 201)
    statement = send_for_bytes("GET", "/statements/1")

    # Each account has a role, and gets some tokens before the backup and some after.
    histories = list(itertools.product(["staff", "supplier"], range(3), range(2)))
    accounts = {add_account("An account", role): counts for role, *counts in histories}
    tokens = [first] + [new_token(id) for id, (before, _) in accounts.items() for _ in range(before)]
    back_up()

    tokens += [new_token(id) for id, (_, after) in accounts.items() for _ in range(after)]
    tokens += [new_token(kofu), new_token(add_account("A later account", "staff"))]
    call("POST", "/statements", wording("rcep", "card"), 201)
    call("POST", "/statements/1/revocation", {"reason": "Wrong importer"})

restore()
with running_server():
    expect_status(401, tokens)
    assert send_for_bytes("GET", "/statements/1") == statement
    sheet = call("GET", "/agreements/rcep/worksheets/card", status=200)
    assert sheet["qualifies"] and sheet["stages"][-1]["local_percent"] == 52.5

    # README.md warns of this.
    assert call("POST", "/statements", wording("rcep", "card", "Another"), 201)["number"] == 2

    renewed = [new_token(id) for id in [kofu, *accounts, add_account("Its id's heir", "staff")]]
    expect_status(200, renewed)

with running_server():
    expect_status(200, renewed)
    expect_status(401, tokens)
