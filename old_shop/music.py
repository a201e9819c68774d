"""What the reader and the writer work with. Starts and lengths are fractions of a whole note."""

from fractions import Fraction
from typing import NamedTuple

LETTERS = "CDEFGAB"
ACCIDENTALS = {"bb": -2, "b": -1, "n": 0, "#": 1, "##": 2}


class Pitch(NamedTuple):
    letter: str
    semitones: int  # above the letter's natural
    octave: int  # Middle C begins octave 4.


class Note(NamedTuple):
    pitch: Pitch
    start: Fraction
    length: Fraction


class Time(NamedTuple):
    beats: int
    unit: int

    @property
    def length(self):
        return Fraction(self.beats, self.unit)


class Bar(NamedTuple):
    mark: str | None
    time: Time
    key: int  # the number of sharps, or minus the number of flats
    length: Fraction


class Change(NamedTuple):
    mark: str | None = None
    time: Time | None = None
    key: int | None = None


class Plan(NamedTuple):
    """What all the parts of a piece share."""

    time: Time
    key: int
    pickup: Fraction | None
    changes: dict[int, Change]  # by bar number, where the first full bar is 1
    end: Fraction
