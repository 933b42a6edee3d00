#!/usr/bin/env python3
"""Runs a large list through the built program: five weekly mailings to each recipient, newest
first, and one address that bounces every minute. It then asks who is due, releases some and
forgets others. An argument sets the number of recipients."""
import email.utils
import os
import subprocess
import sys
import time

RECIPIENTS = int(sys.argv[1]) if len(sys.argv) > 1 else 20_000
START = 1_000_000_000
HOUR = 3600
WEEK = 7 * 24 * HOUR
FIELDS = {"h": ("failed", "5.1.1"), "s": ("failed", "4.4.7"), "d": ("delivered", "2.0.0")}

# Five weeks' outcomes (hard, soft or delivered), and the state and count that they lead to.
PATTERNS = [
    ("ddddd", "active\t0"),
    ("hhhhd", "active\t0"),
    ("hhdhh", "backoff\t2"),
    ("hhshh", "backoff\t2"),
    ("sssss", "backoff\t0"),
    ("ddddh", "retry\t1"),
    ("sshhh", "suspended\t3"),
    ("hhhhh", "quarantined\t5"),
]


# The hours that each pattern has to wait after its last week, if it has to. None is for ever.
WAITS = {"hhdhh": 48, "hhshh": 48, "sssss": 192, "ddddh": 12, "sshhh": 240, "hhhhh": None}


def timestamp(at):
    return time.strftime("%Y-%m-%dT%H:%M:%SZ", time.gmtime(at))


def message(address, at, outcome):
    action, status = FIELDS[outcome]
    return f"""From MAILER-DAEMON Sun Sep  9 01:46:40 2001
Date: {email.utils.formatdate(at)}
Message-ID: <{at}.{address}>
Content-Type: multipart/report; report-type=delivery-status; boundary=B

--B
Content-Type: message/delivery-status

Reporting-MTA: dns; lists.example

Final-Recipient: rfc822; {address}
Action: {action}
Status: {status}

--B--

"""


def run(*arguments, input=""):
    command = [os.environ["PROGRAM"], *arguments]
    return subprocess.run(command, check=True, input=input, stdout=subprocess.PIPE, text=True).stdout


expected = [f"flood@example.com\tquarantined\t{min(RECIPIENTS, 30 * 24 * 60 + 1)}"]
with open("bounces", "w") as bounces, open("successes", "w") as successes:
    for number in range(RECIPIENTS):
        address = f"user{number}@example.com"
        outcomes, standing = PATTERNS[number % len(PATTERNS)]
        expected.append(f"{address}\t{standing}")
        bounces.write(message("flood@example.com", START - 60 * number, "h"))
        for week, outcome in reversed(list(enumerate(outcomes))):
            mailbox = successes if outcome == "d" else bounces
            mailbox.write(message(address, START + week * WEEK, outcome))

run("update", "--window", "30d", "together", "bounces", "successes")
assert run("list", "together").splitlines() == sorted(expected)

# The successes come a run late, and have to undo what the bounces alone did.
run("update", "apart", "bounces")
run("update", "apart", "successes")
assert run("list", "apart").splitlines() == sorted(expected)

again = run("update", "apart", "successes", "bounces")
assert again == f"{6 * RECIPIENTS:,} messages read, 0 recipients moved\n", again

# Everyone is named twice, and there are as many subscribers again whom the states don't know.
last_week = START + 4 * WEEK
lines, due, held = [], [], []
for number in range(2 * RECIPIENTS):
    outcomes, standing = PATTERNS[number % len(PATTERNS) if number < RECIPIENTS else 0]
    lines += [f"Reader {number} <User{number}@example.com>", f"user{number}@example.com"]
    hours = WAITS.get(outcomes, 0)
    if hours is not None and hours <= 12:
        due.append(lines[-2])
    else:
        due_from = "never" if hours is None else timestamp(last_week + hours * HOUR)
        held.append(f"user{number}@example.com\t{standing.split()[0]}\t{due_from}")

subscribers = "\n".join(lines)
at = ["--at", timestamp(last_week + 12 * HOUR)]
assert run("due", "apart", "-", *at, input=subscribers).splitlines() == due
assert run("due", "apart", "-", "--held", *at, input=subscribers).splitlines() == held

# A command line has room for only so many addresses.
released = [line.split()[0] for line in held[:20_000]]
assert run("release", "apart", *released, *at).endswith(f"\n{len(released):,} recipients moved\n")
assert run("update", "apart", "successes", "bounces") == again
assert run("due", "apart", "-", "--held", *at, input=subscribers).splitlines() == held[20_000:]

# Two in three have left, and feeding their reports again mustn't bring them back.
listed = run("list", "apart").splitlines()
stayers = listed[1::3]
leavers = [line.split() for index, line in enumerate(listed) if index % 3 != 1]
printed = "".join(f"{address}: forgotten, was {state}\n" for address, state, _ in leavers)
subscribers = "\n".join(line.split()[0] for line in stayers)
size = os.path.getsize("apart")
pruned = run("prune", "apart", "-", input=subscribers)
assert pruned == f"{printed}\n{len(leavers):,} recipients forgotten\n"
assert os.path.getsize("apart") < size / 2
assert run("update", "apart", "successes", "bounces") == again
assert run("list", "apart").splitlines() == stayers
