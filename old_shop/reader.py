"""Reads one part in the shop's shorthand, which README.md describes."""

import re
from fractions import Fraction
from functools import cache
from typing import NamedTuple

from .music import ACCIDENTALS, LETTERS, Bar, Note, Pitch, Time

SHARPS = "FCGDAEB"  # Flats come in the opposite order.

TITLE = re.compile(r"\A= .*")
MARK = re.compile(r"\[([A-Za-z0-9]+)\]")
TIME = re.compile(r"([1-9][0-9]*)/([1-9][0-9]*)")
KEY = re.compile(r"\((?:0|([1-7])([#b]))\)")
PICKUP = re.compile(r"pickup")
LENGTH = r"(?::(?P<division>[1-9][0-9]*)(?P<dots>\.{0,2}))?"
REST = re.compile("r" + LENGTH)
NOTE = re.compile(r"(?P<tie>~)?(?P<letter>[A-G])(?P<accidental>##?|bb?|n)?(?P<octave>[0-9])?" + LENGTH)


class Unreadable(Exception):
    pass


class Reading(NamedTuple):
    bars: list[Bar]
    notes: list[Note]  # Tied notes are joined into one.
    begins_tied: bool  # The first note is held over from before the text.


def read(text):
    *bars, unfinished = TITLE.sub("", text).split("|")
    reader = Reader()
    for count, bar in enumerate(bars, start=1):
        try:
            reader.read_bar(bar.split())
        except Unreadable as problem:
            raise Unreadable(f"before barline {count}: {problem}") from None
    if unfinished.strip():
        raise Unreadable("the last bar has no barline")
    return Reading(reader.bars, reader.notes, reader.begins_tied)


@cache
def dotted_length(division, dots):
    return Fraction(1, division) * (2 - Fraction(1, 2**dots))


@cache
def nearest_octave(letter, previous):
    def distance(octave):
        return abs(7 * (octave - previous.octave) + LETTERS.index(letter) - LETTERS.index(previous.letter))

    return min(previous.octave - 1, previous.octave, previous.octave + 1, key=distance)


def semitones_in_key(letter, key):
    if key >= 0:
        return 1 if letter in SHARPS[:key] else 0
    return -1 if letter in SHARPS[key:] else 0


def take(words, pattern):
    """Removes and returns the first word's match, if it has one."""
    match = pattern.fullmatch(words[0]) if words else None
    if match:
        del words[0]
    return match


class Reader:
    def __init__(self):
        self.bars, self.notes, self.begins_tied = [], [], False
        self.now = Fraction(0)
        self.time = self.key = self.length = self.pitch = None
        self.accidentals = {}

    def read_bar(self, words):
        mark = take(words, MARK)
        if time := take(words, TIME):
            self.time = Time(int(time[1]), int(time[2]))
        if key := take(words, KEY):
            self.key = int(key[1] or 0) * (-1 if key[2] == "b" else 1)
        is_pickup = take(words, PICKUP)
        if self.time is None or self.key is None:
            raise Unreadable("the first bar needs a time signature and a key")

        start = self.now
        self.accidentals = {}
        for word in words:
            if note := NOTE.fullmatch(word):
                self.read_note(note)
            elif rest := REST.fullmatch(word):
                self.now += self.read_length(rest)
            else:
                raise Unreadable(f"{word} isn't a note or a rest")

        length = self.now - start
        if is_pickup:
            if self.bars or not 0 < length < self.time.length:
                raise Unreadable("a pickup has to be a short first bar")
        elif length != self.time.length:
            raise Unreadable(f"the bar adds up to {length}, not {self.time.beats}/{self.time.unit}")
        self.bars.append(Bar(mark and mark[1], self.time, self.key, length))

    def read_note(self, word):
        self.pitch = self.read_pitch(word)
        length = self.read_length(word)
        if not word["tie"]:
            self.notes.append(Note(self.pitch, self.now, length))
        elif self.now == 0:
            self.begins_tied = True
            self.notes.append(Note(self.pitch, self.now, length))
        else:
            held = self.notes[-1] if self.notes else None
            if held is None or held.pitch != self.pitch or held.start + held.length != self.now:
                raise Unreadable(f"{word[0]} is tied to a rest or another pitch")
            self.notes[-1] = held._replace(length=held.length + length)
        self.now += length

    def read_length(self, word):
        if word["division"]:
            self.length = dotted_length(int(word["division"]), len(word["dots"]))
        elif self.length is None:
            raise Unreadable(f"{word[0]} has no length to carry forward")
        return self.length

    def read_pitch(self, word):
        letter = word["letter"]
        if word["octave"]:
            octave = int(word["octave"])
        elif self.pitch is None:
            raise Unreadable(f"{word[0]} has no pitch to take its octave from")
        else:
            octave = nearest_octave(letter, self.pitch)
            if not 0 <= octave <= 9:
                raise Unreadable(f"{word[0]} is outside octaves 0 to 9")

        if word["accidental"]:
            semitones = self.accidentals[letter, octave] = ACCIDENTALS[word["accidental"]]
        elif not word["tie"]:
            semitones = self.accidentals.get((letter, octave), semitones_in_key(letter, self.key))
        elif self.pitch is None:
            raise Unreadable(f"{word[0]} has no pitch to take its accidental from")
        else:
            semitones = self.pitch.semitones
        return Pitch(letter, semitones, octave)
