#!/usr/bin/env python3
"""Runs README.md's example, and expects the replies that it shows."""
import json
import os
import re
import subprocess

from client import readme_section


def blocks(language):
    return "".join(re.findall(f"```{language}\n(.*?)```", readme_section("## An example"), re.DOTALL))


def values(text):
    """Versions of jq differ in how they spell a number."""
    return [json.loads(line) for line in text.splitlines()]


# The program is built already, and this script has its own database and port.
commands = (blocks("sh").replace("stet build\n", "")
            .replace("kit/bin/with-database tmp/main", '"$PROGRAM"')
            .replace("8080", os.environ["PORT"]))
stop = "trap 'kill $!; wait' EXIT\n"
printed = subprocess.run(["sh", "-ec", stop + commands], check=True, stdout=subprocess.PIPE, text=True,
                         env=os.environ | {"TMPDIR": os.getcwd()}).stdout
assert values(printed) == values(blocks("json")) != [], printed
