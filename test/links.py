#!/usr/bin/env python3
"""Names charts in many ways. The limits in package.stet bind only the built program."""
import json, os

from terminal import output_until_closed, start


def run(arguments, keys):
    """Types the keys once the program has drawn something, and expects it to succeed."""
    child, terminal = start(arguments, rows=24, columns=80, folder="work")
    output = b""
    for piece in output_until_closed(terminal):
        output += piece
        if keys and b"quit" in output:
            os.write(terminal, keys.encode())
            keys = ""
    assert child.wait() == 0, output.decode()


def expect_kept(arguments, real_file, export):
    run(arguments, "nfq")
    run(arguments, "nmeq")
    with open(real_file) as file:
        assert [person["name"] for person in json.load(file)["family"]["people"]] == ["Ada", "Abel"]
    assert os.path.isfile(f"work/{export}.txt") and os.path.isfile(f"work/{export}.svg")


os.mkdir("work")
os.mkdir("elsewhere")
os.symlink("../elsewhere", "work/lessons")
os.symlink("../elsewhere/linked.json", "work/link.json")
os.symlink("../elsewhere/default.json", "work/family.json")

# However the chart is named, it's kept where the name leads.
expect_kept(["lessons/smiths.json"], "elsewhere/smiths.json", "smiths.chart")
expect_kept(["link.json"], "elsewhere/linked.json", "link.chart")
expect_kept([], "elsewhere/default.json", "family.chart")
expect_kept(["../elsewhere/a b.json"], "elsewhere/a b.json", "a b.chart")
expect_kept([os.path.abspath("elsewhere/plain")], "elsewhere/plain", "plain.chart")
expect_kept(["Smith v1.1"], "work/Smith v1.1", "Smith v1.1.chart")
expect_kept([".hidden.json"], "work/.hidden.json", ".hidden.chart")

# The trainee didn't name the exports, so a link that's in the place of one isn't followed.
os.symlink("../elsewhere/smiths.json", "work/planted.chart.txt")
run(["planted.json"], "nfeq")
with open("elsewhere/smiths.json") as file:
    assert len(json.load(file)["family"]["people"]) == 2
