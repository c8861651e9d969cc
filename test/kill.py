#!/usr/bin/env python3
"""Plays one campaign twice, once in peace and once under SIGKILL, and expects the same game."""
import os
import random
import re
import shutil
import subprocess
import time

PROGRAM = os.environ["PROGRAM"]
RESTART_BANNER = "You may have missed this. Type ok once everyone has read it.\n"
# Every move here is a revelation, whose consequences include a shuffle.
MOVES = ["draw ann events\n"] * 150


def play(folder, lines):
    command = [PROGRAM, "play", folder]
    return subprocess.run(command, input="".join(lines), text=True, stdout=subprocess.PIPE, check=True).stdout


def play_until_killed(folder, lines, delay):
    """Returns what the moves printed before the kill."""
    process = subprocess.Popen([PROGRAM, "play", folder], stdin=subprocess.PIPE, stdout=subprocess.PIPE, text=True)
    process.stdin.write("help\n")
    process.stdin.flush()
    for line in process.stdout:
        if line.startswith("  quit"):
            break
    process.stdin.write("".join(lines))
    process.stdin.flush()
    time.sleep(delay)
    process.kill()
    process.wait()
    return process.stdout.read()


def reveals_and_count(restart):
    found = re.search(r"Your last move was number (\d+)", restart)
    if not found:
        return "", 0
    return restart[: found.start()].split(RESTART_BANNER)[1], int(found.group(1))


with open("file.txt", "w") as file:
    file.write("campaign Kill\ndeck events\n")
    for i in range(40):
        file.write(f"card c{i}: Card {i}\n> Text {i}\nthen discard this\nthen reshuffle events\n")

subprocess.run([PROGRAM, "new", "file.txt", "game", "Ann"], check=True, stdout=subprocess.DEVNULL)
shutil.copytree("game", "twin")
undisturbed = play("twin", MOVES).split("\n", 1)[1]

delays = random.Random(1)
repeated, made = "", 0
for _ in range(40):
    shown = repeated + play_until_killed("game", MOVES[made : made + 3], delays.uniform(0, 0.004))
    repeated, made = reveals_and_count(play("game", []))
    assert repeated.startswith(shown), "a card was shown and then not repeated"
    assert undisturbed.startswith(repeated), "a kill changed a card"

play("game", MOVES[made:])
look = ["peek events 40\n", "history\n", "table\n"]
assert play("game", look) == play("twin", look), "the kills changed the game"
assert os.listdir("game") == ["campaign.save"], "a kill left a file behind for good"
