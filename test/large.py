#!/usr/bin/env python3
"""Runs each command on a meeting that uses every question number, and then the minutes on one that
uses every seat number.

The files are written from FORMAT.md alone, and share no code with the program.
"""
import json
import os
import struct
import subprocess
import zlib

QUESTIONS = 65536
MEMBERS = 15
SEATS = 65536
AMENDMENTS = 4096


def meeting():
    """Yields each record's type and body. Odd questions get exactly two thirds, and even ones miss."""
    for member in range(MEMBERS):
        yield 1, struct.pack(">HI", member, 100 + member)
    for question in range(QUESTIONS):
        number = struct.pack(">H", question)
        title = b"x" * 65524 if question == 0 else b"A motion"  # The first fills a whole body.
        yield 4, number + b"\x08ordinary" + title
        yield 7, number
        ayes = MEMBERS * 2 // 3 - 1 + question % 2
        for seat in range(MEMBERS):
            yield 3, struct.pack(">HB", seat, 1 if seat < ayes else 2)
        yield 8, number
    yield 10, b""


def troubled_meeting():
    """Every seat presses on question 0, and all its amendments are taken again after it.

    Every number that's left over has a conflict, and no question.
    """
    def vote(question, seats):
        yield 7, struct.pack(">H", question)
        for seat in reversed(range(seats)):
            yield 3, struct.pack(">HB", seat, 1)
        yield 8, struct.pack(">H", question)

    for member in range(MEMBERS):
        yield 1, struct.pack(">HI", member, 100 + member)
    for question in range(AMENDMENTS + 1, QUESTIONS):
        yield 6, struct.pack(">IH", 100, question)
    yield 4, b"\0\0\x08ordinaryA motion"
    for question in range(1, AMENDMENTS + 1):
        yield 5, struct.pack(">HH", question, 0) + b"\x08ordinaryAn amendment"
        yield from vote(question, MEMBERS)
    yield from vote(0, SEATS)
    for question in range(1, AMENDMENTS + 1):
        yield from vote(question, MEMBERS)
    yield 10, b""


def write(name, records):
    with open(name, "wb") as file:
        file.write(b"CVF1")
        checksum = 0
        for code, body in records:
            record = struct.pack(">HBI", len(body), code, 0xFFFFFFFF) + body
            checksum = zlib.crc32(record, checksum)
            file.write(record + struct.pack(">I", checksum))


def run(*arguments):
    return subprocess.check_output([os.environ["PROGRAM"], *arguments], text=True)


write("meeting.cvf", meeting())
with open("rules.json", "w") as file:
    json.dump({
        "council": "Large",
        "members": [{"name": f"Member {n}", "cards": [100 + n]} for n in range(MEMBERS)],
        "quorum": {"needs": "more than 1/2", "counts_recused": False},
        "majorities": {"ordinary": {"needs": "at least 2/3", "of": "votes_cast"}},
    }, file)

assert run("records", "meeting.cvf").count("\n") == MEMBERS + QUESTIONS * (MEMBERS + 3) + 1

inputs = ["meeting.cvf", "--rules", "rules.json", "--corrections", "corrections.jsonl"]
run("correct", *inputs, "--question", "65535", "--member", "Member 0", "--to", "no",
    "--clerk", "Jo", "--reason", "Wrong button")

report = run("report", *inputs)
assert report.startswith("Large, meeting of 2106-02-07\n")
assert report.count("Result: CARRIED") == report.count("Result: LOST") == QUESTIONS // 2
assert report.endswith("The result would be: LOST\n")

minutes = run("minutes", *inputs)
assert minutes.startswith(f"Large, meeting of 2106-02-07\n\nAttended ({MEMBERS}): Member 0; ")
assert minutes.count("Result: CARRIED") == minutes.count("Result: LOST") == QUESTIONS // 2
assert minutes.count("As corrected, the result would be DIFFERENT: LOST\n") == 1

blocks = minutes.removesuffix("\n").split("\n\n")[2:]
for question in [0, QUESTIONS - 1]:
    assert run("minutes", *inputs, "--question", str(question)) == blocks[question] + "\n"

write("troubled.cvf", troubled_meeting())
inputs = ["troubled.cvf", "--rules", "rules.json"]
_, _, unapplied, block, *_ = run("minutes", *inputs).split("\n\n")
assert unapplied.count("Not applied: ") == QUESTIONS - AMENDMENTS - 1
assert block.count("Amended by ") == block.count("taken again later: CARRIED") == AMENDMENTS
assert block.endswith("".join(
    f"\n  Not counted: a press from seat {seat}, with no identified member"
    for seat in range(MEMBERS, SEATS)
))
assert run("minutes", *inputs, "--question", "0").split("\n\n")[0] == block
