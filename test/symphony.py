#!/usr/bin/env python3
"""Runs the built program on a score the size of a symphony, and reads back the parts that it prints.

Pass a number to choose the notes in each of the 20 parts.
"""

import os
import random
import subprocess
import sys
from fractions import Fraction
from pathlib import Path

sys.dont_write_bytecode = True
sys.path.insert(0, str(Path(__file__).resolve().parent.parent))

from old_shop.music import LETTERS, Note, Pitch
from old_shop.reader import read

SIGNS = {-2: "bb", -1: "b", 0: "", 1: "#", 2: "##"}
LENGTHS = [Fraction(each) for each in "1/4 1/4 1/4 1/8 1/8 1/8 1/16 3/8 1/2 5/4 1/12 1/20 3/20".split()]

notes_per_part = int(sys.argv[1]) if len(sys.argv) > 1 else 2_500
chance = random.Random(1)


def melody():
    notes, now, position = [], Fraction(0), 30
    for _ in range(notes_per_part):
        if chance.random() < 0.1:
            now += chance.choice(LENGTHS)
        position = min(max(position + chance.randint(-5, 5), 0), 69)
        pitch = Pitch(LETTERS[position % 7], chance.choice([0, 0, 0, 0, 1, -1, 2, -2]), position // 7)
        notes.append(Note(pitch, now, chance.choice(LENGTHS)))
        now += notes[-1].length
    return notes


lines = ["time 3/4", "pickup 1/4"]
for bar in range(1, notes_per_part // 5):
    if chance.random() < 0.1:
        lines.append(f"bar {bar} mark M{bar}")
    if chance.random() < 0.05:
        lines.append(f"bar {bar} time {chance.choice(['2/4', '3/4', '4/4', '6/8', '7/8'])}")
    if chance.random() < 0.05:
        lines.append(f"bar {bar} key {chance.choice(['0', '2#', '7#', '3b', '7b'])}")

parts = [melody() for _ in range(20)]
for number, notes in enumerate(parts):
    lines.append(f"part Voice {number}")
    for (letter, semitones, octave), start, length in chance.sample(notes, len(notes)):
        lines.append(f"{letter}{SIGNS[semitones]}{octave} {start} {length}")
Path("notes").write_text("\n".join(lines))

for options in [], ["--beats"], ["--remind"]:
    run = subprocess.run([os.environ["PROGRAM"], *options, "notes"], capture_output=True, text=True)
    assert run.returncode == 0, run.stderr
    for text, notes in zip(run.stdout.split("\n\n"), parts, strict=True):
        assert read(text).notes == notes
