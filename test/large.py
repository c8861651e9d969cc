#!/usr/bin/env python3
"""Runs each command on a campaign that's several times the size of the largest boxed game."""
import os
import subprocess

PROGRAM = os.environ["PROGRAM"]
CARDS = int(os.environ.get("CARDS", 10_000))
ENVELOPES = 500


def run(*arguments, lines=()):
    text = "".join(line + "\n" for line in lines)
    return subprocess.run([PROGRAM, *arguments], input=text, text=True, stdout=subprocess.PIPE, check=True).stdout


with open("file.txt", "w") as file:
    file.write("campaign Large\ndeck chain\n")
    for i in range(CARDS):
        file.write(f"card c{i}: Card {i}\n> {'word ' * 40}\nthen draw chain\n")
    for i in range(ENVELOPES):
        file.write(f"envelope e{i}: Wait\nthen open e{(i + 1) % ENVELOPES}\ncard s{i} for chain: Secret {i}\n")

assert f"{CARDS + ENVELOPES:,} cards" in run("check", "file.txt")
run("new", "file.txt", "game", "Ann", "Bo")

# One draw sets off the whole deck, and one envelope all the others.
out = run("play", "game", lines=["draw ann chain", "open bo e0"])
assert out.count("Ann draws") == CARDS and out.count("Bo finds") == ENVELOPES

quiet_moves = [f"discard c{i}" for i in range(100)] + ["reshuffle chain"]
undos = ["undo"] * (len(quiet_moves) + 1)
out = run("play", "game", lines=["ok", *quiet_moves, *undos, "table", "seen", "history"])
assert out.count("Taken back") == len(quiet_moves) and out.count("can't be taken back") == 1
assert f"You have seen {CARDS + ENVELOPES:,} cards" in out

# Each search goes through the whole deck, and finds a face-down card, a known one or nothing.
run("new", "file.txt", "searches", "Ann")
misses = ["search ann chain s0", "search ann chain nothing"]
known = [f"search ann chain c{CARDS - 1}", "undo"]
out = run("play", "searches", lines=["search ann chain c0", *misses, f"peek chain {CARDS - 1}", *known, *misses])
assert out.count("Ann searches") == 5 and out.count("Taken back") == 1
assert out.count("finds no card named") == 2 and out.count("no card by that name") == 2
assert "Your last move was number 4:" in run("play", "searches")

# Many misses are remembered by the next sitting, and a very long name is repeated whole.
run("new", "file.txt", "misses", "Ann")
names = [f"x{i}" for i in range(100)] + ["y" * 1_000_000]
misses = [f"search ann chain [{name}]" for name in names]
assert run("play", "misses", lines=misses).count("finds no card named") == len(names)
out = run("play", "misses", lines=["shuffle chain", *misses, "undo"])
assert all(f"finds no card named {name}.\n" in out for name in names)
assert out.count("no card by that name") == len(names) and out.count("Taken back") == 1

# Every card leaves a choice, and the first has as many options as there are cards.
with open("choices.txt", "w") as file:
    file.write("campaign Choices\ndeck chain in order\n")
    for i in range(CARDS):
        file.write(f"card c{i}: Card {i}\nthen draw chain\n")
        for j in range(CARDS if i == 0 else 2):
            file.write(f"option o{j}: Offer\n> Outcome {i}-{j}.\nthen discard this\n")

run("new", "choices.txt", "choices", "Ann")
out = run("play", "choices", lines=["draw ann chain", f"choose o{CARDS - 1}", *["choose o1"] * 20, "card c0"])
assert out.count("Ann chooses") == 21 and out.count("Outcome") == 22

# A move that can be undone doesn't keep its own copy of the queue.
size = os.path.getsize("choices/campaign.save")
out = run("play", "choices", lines=["ok", *(f"discard c{i}" for i in range(21, 51)), "table"])
assert out.endswith("Ann must choose for Card 21 [c21]: o0, o1.\n")
assert os.path.getsize("choices/campaign.save") < size
