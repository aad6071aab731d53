#!/usr/bin/env python3
"""Backs up the database and restores it, with Postgres's own tools."""
import subprocess

from client import add_account, call, enter_example, new_token, running_server, send_for_bytes, wording


def run(commands):
    subprocess.run(["sh", "-ec", commands], check=True)


def back_up():
    run('pg_dump --format=custom --file=backup.dump "$DATABASE_URL"')


def restore():
    # A script can't create a database, so it empties its own.
    run('psql "$DATABASE_URL" -qc "drop owned by current_user"')
    run('pg_restore --no-owner --single-transaction --dbname="$DATABASE_URL" backup.dump')


def expect_status(status, tokens):
    for token in tokens:
        call("GET", "/declarations", status=status, token=token)


with running_server():
    kofu, first = enter_example()
    desk = new_token(add_account("Desk A", "staff"))
    call("POST", "/statements", wording("rcep", "card"), 201)
    statement = send_for_bytes("GET", "/statements/1")
    back_up()
    second = new_token(kofu)

restore()
with running_server():
    expect_status(401, [first, second, desk])
    assert send_for_bytes("GET", "/statements/1") == statement
    sheet = call("GET", "/agreements/rcep/worksheets/card", status=200)
    assert sheet["qualifies"] and sheet["stages"][-1]["local_percent"] == 52.5
    third = new_token(kofu)
    expect_status(200, [third])

with running_server():
    expect_status(200, [third])
    expect_status(401, [first, second, desk])
