#!/usr/bin/env python3
"""Runs the built board on a very large line, halfway through its shift, and times its entries."""
import datetime, fcntl, json, os, pty, select, shutil, struct, subprocess, termios, time

OPERATIONS, BUNDLES, SEWN = 60, 1000, 400
names = [f"Step {number}" for number in range(1, OPERATIONS + 1)]


def inputs(step):
    """Two parts of 20 steps each, which are joined at step 41."""
    if step in (0, 20):
        return []
    return [names[19], names[39]] if step == 40 else [names[step - 1]]


# Two operators at each station, all trained for everything, so every one is a candidate to move.
layout = {
    "name": "Large line",
    "hours": [{"from": "08:00", "to": "16:00"}],
    "bundle_size": 5,
    "operations": [{"name": name, "seconds": 10, "after": inputs(step)} for step, name in enumerate(names)],
    "operators": [
        {"badge": index + 1, "name": f"P{index + 1}", "station": names[index // 2], "trained": dict.fromkeys(names, 100)}
        for index in range(2 * OPERATIONS)
    ],
}

start = datetime.datetime.now(datetime.timezone.utc) - datetime.timedelta(hours=4)


def at(seconds):
    return (start + datetime.timedelta(seconds=seconds)).strftime("%Y-%m-%dT%H:%M:%SZ")


scans = sorted((28 * bundle + 50 * step, step, bundle) for bundle in range(1, SEWN + 1) for step in range(OPERATIONS))
entries = [{"at": at(0), "event": {"type": "cut", "first": 1, "last": BUNDLES, "size": 5}}] + [
    {"at": at(seconds), "event": {"type": "scan", "badge": 2 * step + 1 + bundle % 2, "bundle": bundle, "operation": step + 1}}
    for seconds, step, bundle in scans
    if (bundle, step) != (SEWN, OPERATIONS - 1)  # This one can still be sent back.
]
os.mkdir("line")
with open("line/shift-0001.json", "w") as file:
    json.dump({"layout": layout, "hours": {"spans": [{"from": at(0), "to": at(8 * 3600)}]}, "entries": entries}, file)

ours, theirs = pty.openpty()
fcntl.ioctl(theirs, termios.TIOCSWINSZ, struct.pack("HHHH", 24, 80, 0, 0))
in_utc = {**os.environ, "TZ": "UTC"}
board = subprocess.Popen([os.environ["PROGRAM"], "line"], stdin=theirs, stdout=theirs, env=in_utc, start_new_session=True)
os.close(theirs)


def type_and_wait(keys, expected):
    began, output = time.monotonic(), b""
    os.write(ours, keys.encode())
    while expected.encode() not in output:
        assert time.monotonic() - began < 30, f"it didn't show {expected}: {output[-2000:]}"
        if select.select([ours], [], [], 1)[0]:
            output += os.read(ours, 1 << 16)
    print(f"{expected}: {time.monotonic() - began:.2f} s")


try:
    type_and_wait("", "Large line")
    type_and_wait(f"1-{SEWN + 1}-1\r", f"P1 finished bundle {SEWN + 1}")
    type_and_wait(f"{SEWN}r", "sent back to Step 1")
    type_and_wait("u", "Undo an entry")
    type_and_wait("y", f"P1 finished bundle {SEWN + 1}")
    type_and_wait(f"{SEWN}r", "sent back to Step 1")
    type_and_wait("c", "Crew for Step 1")
    type_and_wait("y", "moved to Step 1")
    due = (start + datetime.timedelta(hours=5)).strftime("%H%M")
    type_and_wait(f"1001-2000-1000-{due}e", "Expected")
    type_and_wait("1001-2000b", "added")
    type_and_wait("1001-2000h", "put on hold")
    type_and_wait("1001-2000g", "released")
    type_and_wait("401-1400h", "put on hold")
    type_and_wait("u", "Undo an entry")
    type_and_wait("y", "released")

    # The folder is swapped for a copy that has a backup in it.
    os.rename("line", "old")
    shutil.copytree("old", "line")
    shutil.copy("line/shift-0001.json", "line/shift-20270107.json")
    type_and_wait("401-1400h", "put on hold")
    second = subprocess.run([os.environ["PROGRAM"], "line"], capture_output=True, text=True, timeout=30)
    assert "another board is using that folder" in second.stderr, second.stderr

    type_and_wait("w", "bundles 401 to 1400")
    type_and_wait("\x1b", "take off")
    type_and_wait("401-1400t", "taken off")
    type_and_wait("q", "\x1b[?1049l")
    assert board.wait(10) == 0
finally:
    board.kill()

with open("line/shift-0001.json") as file:
    assert len(json.load(file)["entries"]) == len(entries) + 9 + 4  # Each undo leaves two marks.
