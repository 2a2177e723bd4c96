#!/usr/bin/env python3
"""Checks that the built program, $PROGRAM, is about as quick with 1,000 rules as with one."""
import os
import resource
import subprocess

PROGRAM = os.environ["PROGRAM"]


def fill(box, count, more=""):
    subprocess.run([PROGRAM, box, "init"], check=True)
    for number in range(count):
        with open(f"{box}/cur/m{number}:2,", "w") as file:
            file.write(f'From: "Ann Example" <ann{number % 100}@example.com>\n{more}\nHello\n')


def seconds_to_run(*words):
    """Counts the processor's time, which a busy machine changes little. Nothing may be printed."""
    before = resource.getrusage(resource.RUSAGE_CHILDREN)
    assert subprocess.check_output([PROGRAM, *words], timeout=120) == b""
    after = resource.getrusage(resource.RUSAGE_CHILDREN)
    return after.ru_utime + after.ru_stime - before.ru_utime - before.ru_stime


def seconds_to_file(box, rule, count):
    with open("rules", "w") as rules:
        rules.writelines(rule.format(number) + "\n" for number in range(count))
    return seconds_to_run(box, "file", "rules")


def expect_quick(box, rule):
    one, many = seconds_to_file(box, rule, 1), seconds_to_file(box, rule, 1000)
    print(f"{rule!r}: {one:.2f} s for one, {many:.2f} s for 1,000", flush=True)
    assert many < 3 * one + 0.5


received = "Received: from relay.example.com by mail.example.com; Thu, 7 Jan 2027 02:00:00\n"
fill("varied", 20_000, received * 3 + "To: me@example.com\nSubject: =?utf-8?Q?Caf=C3=A9?= at noon\n")
for test in ["contains", "is", "has-address"]:
    for rule in [
        "From TEST u{}@spam.example -> Junk",
        "Subject TEST offer{} -> Junk",
        "Received TEST relay{}.example -> Junk",
        "X-Spam-{} TEST yes -> Junk",
        "To has-address me@example.com -> Junk\n if From TEST u{}@spam.example",
    ]:
        expect_quick("varied", rule.replace("TEST", test))

fill("large", 200_000)
expect_quick("large", "From has-address u{}@spam.example -> Junk")
