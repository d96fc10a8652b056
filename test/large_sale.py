#!/usr/bin/env python3
"""Runs the built program, $PROGRAM, on a terminal, with a sale far larger than a real one.

It opens every kind of page, decides on a comment, undoes that and prints all the orders. Those have
to match what a plain waiting list gives.
"""
import csv
import fcntl
import os
import pty
import random
import re
import select
import struct
import subprocess
import termios
import time

SARIS, BUYERS, COMMENTS = 500, 5_000, 100_000
BENGALI = str.maketrans("0123456789", "০১২৩৪৫৬৭৮৯")
RIGHT, LEFT, END = "\x1b[C", "\x1b[D", "\x1b[F"

rng = random.Random(1)
pieces = {number: rng.randrange(6) for number in range(1, SARIS + 1)} | {1: 1}
prices = {number: rng.randrange(500, 9000) for number in pieces}

# Ten comments share each second. From the first minute on, a sari is held up every 20 seconds.
shown = {second: rng.randint(2, SARIS) for second in range(60, COMMENTS // 10, 20)}
in_view = [set() for _ in range(COMMENTS // 10 + 35)]
for start, number in shown.items():
    for second in range(start, start + 20 + 15):
        in_view[second].add(number)

# The first comment is unclear, and is decided below to be a claim on sari 1.
comments = [("Early Bird", "eta nibo")]
lines = {number: [] for number in pieces} | {1: ["Early Bird"]}
while len(comments) < COMMENTS:
    buyer = f"Buyer {rng.randrange(BUYERS)}"
    number = 1 if rng.random() < 0.2 else rng.randint(1, SARIS)
    seen = in_view[len(comments) // 10]
    if seen and rng.random() < 0.3:
        number = rng.choice(sorted(seen))
    written = rng.choice([str(number), str(number).translate(BENGALI)])
    line, kind = lines[number], rng.random()
    if kind < 0.5:
        text = rng.choice(["{} nibo", "আপু {} নং নিব 😍", "{} nibo +8801712-345678"]
                          + ["#{}"] * (number in seen) + ["eta nibo"] * (seen == {number}))
        if buyer not in line:
            line.append(buyer)
    elif kind < 0.65 and line[1:]:
        buyer, text = rng.choice(line[1:] if number == 1 else line), "{} nibo na"
        line.remove(buyer)
    elif kind > 0.98:
        buyer, text = "Sari Ghor 24", "{} nibo"
    else:
        text = rng.choice(["khub sundor"] * 6 + ["{} nibo?", "2 ta nibo", "cancel"]
                          + ["chai na", "2 sorry {} nibo", "1 2 nibo"]
                          + ["{}"] * (number not in seen) + ["nibo"] * (len(seen) != 1))
    comments.append((buyer, text.format(written)))


def write_csv(name, heading, rows):
    with open(f"sale/{name}", "w", encoding="utf-8", newline="") as file:
        csv.writer(file).writerows([heading, *rows])


os.mkdir("sale")
write_csv("stock.csv", ["number", "name", "pieces", "price"],
          [(number, f"Silk {number}", pieces[number], prices[number]) for number in pieces])
# The newest comes first, as in many exports.
write_csv("comments.csv", ["time", "name", "comment"],
          reversed([(f"{at // 600}:{at // 10 % 60:02}", *row) for at, row in enumerate(comments)]))
write_csv("shown.csv", ["time", "number"],
          [(f"{second // 60}:{second % 60:02}", number)
           for second, number in [*shown.items(), (max(shown) + 20, "")]])
with open("sale/words.txt", "w", encoding="utf-8") as file:
    file.write("claim: nibo, নিব\ncancel: cancel, nibo na\nthis: eta\nseller: Sari Ghor 24\n")

keyboard, terminal = pty.openpty()
fcntl.ioctl(terminal, termios.TIOCSWINSZ, struct.pack("4H", 24, 100, 0, 0))
program = subprocess.Popen([os.environ["PROGRAM"], "sale"], stdin=terminal, stdout=terminal)
os.close(terminal)


def press(keys, expected):
    """Types the keys, and waits for the program to draw the text."""
    started, output = time.monotonic(), b""
    os.write(keyboard, keys.encode())
    while expected.encode() not in output:
        assert select.select([keyboard], [], [], 60)[0], f"it didn't show {expected}"
        output += os.read(keyboard, 65536)
    print(f"{time.monotonic() - started:.2f}s  {expected}")


try:
    press("", "500 saris")
    press("১\r", "Sari 1 ·")
    press("b", "total")
    press("\r", "How it counts")
    press(RIGHT * 2, "eta nibo")
    press("n\r", "Saved.")
    press("u", "Bird's comment")  # Only the cells that differ from the last notice are drawn.
    press("c", "What did this comment mean?")
    press("1\r", "Saved.")
    press(RIGHT + END, "earliest first")
    press("/early", "you: claims 1")
    press(LEFT * 2, "Everyone who asked")
    press("P", "orders/all.txt")
    os.write(keyboard, b"q")
    try:
        while os.read(keyboard, 65536):
            pass
    except OSError:
        pass  # On Linux, this is how a read says that the program has closed the terminal.
    assert program.wait(60) == 0
finally:
    program.kill()

expected, turns = {}, {}
for number, line in lines.items():
    for buyer in line[:pieces[number]]:
        expected.setdefault(buyer, []).append(number)
    for turn, buyer in enumerate(line[pieces[number]:], 1):
        status = "next in line" if turn == 1 else f"number {turn} on the waiting list"
        turns.setdefault(buyer, []).append(f"No. {number}  Silk {number}: {status}")

printed = {}
with open("sale/orders/all.txt", encoding="utf-8") as file:
    for order in file.read().split("Order for ")[1:]:
        buyer = order.split("\n")[0]
        bill, rest = order.split("\nTotal")
        assert buyer not in printed
        printed[buyer] = [int(number) for number in re.findall(r"^No\. (\d+)", bill, re.M)]
        assert rest.split()[0] == f"{sum(prices[number] for number in printed[buyer]):,}", order
        assert re.findall(r"^No\. .*", rest, re.M) == turns.get(buyer, []), order

assert printed == expected
