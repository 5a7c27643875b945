#!/usr/bin/env python3
"""Times plans with too little stock against the times in README.md. It needs four idle cores.

    stet build && slow/times.py tmp/main
"""
import random
import subprocess
import sys
import time


def open_floor(points, stock, seed):
    between = random.Random(seed).randint
    lines = ["floor 0 0 10000 10000", "panel 0 0", stock]
    lines += [f"point {between(0, 10000)} {between(0, 10000)} p{n}" for n in range(points)]
    return "\n".join(lines)


def crowded_floor(points, areas, stock, seed):
    between = random.Random(seed).randint
    lines = ["floor 0 0 10000 10000", "panel 5000 0", "saw 1", stock]
    lines += [f"point {between(0, 10000)} {between(0, 10000)} p{n}" for n in range(points)]
    for _ in range(areas):
        x, y = between(0, 10000), between(0, 10000)
        lines.append(f"forbid {x} {y} {x + between(50, 400)} {y + between(50, 400)} f")
    for n in range(20):
        x, y = between(0, 10000), between(0, 10000)
        lines.append(f"tray {x} {y} {x + 1000} {y}" if n % 2 else f"tray {x} {y} {x} {y + 1000}")
    return "\n".join(lines)


def stock_of(straights=3333, elbows=999, tees=999):
    return f"stock straight 300 {straights}\nstock elbow {elbows}\nstock tee {tees}"


def is_in_time(name, seconds, plan):
    start = time.monotonic()
    try:
        run = subprocess.run(sys.argv[1], input=plan, text=True, capture_output=True, timeout=seconds)
    except subprocess.TimeoutExpired:
        print(f"{name}: TOO SLOW, stopped after {seconds} s", flush=True)
        return False
    assert run.returncode == 1 and "not enough stock" in run.stdout, f"{name}: {run.stderr}"
    print(f"{name}: {time.monotonic() - start:.1f} s of {seconds}", flush=True)
    return True


A_FEW_SECONDS = 5

# Plans that were once too slow, because a lack of fittings leaves many points to try again.
cases = [
    ("50 points, 100 areas", A_FEW_SECONDS, crowded_floor(50, 100, stock_of(elbows=10), seed=1)),
    ("50 points, 40 areas", 3, crowded_floor(50, 40, stock_of(elbows=14), seed=3)),
    ("200 points, 40 areas", 90, crowded_floor(200, 40, stock_of(elbows=40), seed=2)),
    ("200 points, open floor", 40, open_floor(200, stock_of(straights=999, tees=77), seed=1)),
]

# Each size and kind of site in README.md's table, short of each kind of part. The amounts are
# for each 50 points, and leave many points to try on a network that's already large.
for points, when_open, when_crowded in [(50, 0.5, 3), (200, 40, 90)]:
    for seed, (part, amount) in enumerate([("straights", 75), ("elbows", 14), ("tees", 20)], 10):
        stock = stock_of(**{part: amount * points // 50})
        name = f"{points} points, short of {part}"
        cases.append((f"{name}, open floor", when_open, open_floor(points, stock, seed)))
        cases.append((f"{name}, 40 areas", when_crowded, crowded_floor(points, 40, stock, seed)))

sys.exit(0 if all([is_in_time(*case) for case in cases]) else 1)
