"""The verbose writer, which leaves nothing for the reader to infer."""

from collections import deque
from fractions import Fraction
from functools import cache
from math import isqrt

from .music import ACCIDENTALS, Bar, Change

SIGNS = {semitones: sign for sign, semitones in ACCIDENTALS.items()}


def write(title, plan, notes):
    """Writes a bar to a line. The notes have to be in order, and mustn't overlap."""
    lines, waiting, now = [f"= {title}"], deque(notes), Fraction(0)
    for bar in bars(plan):
        words, barline = heading(bar), now + bar.length
        while now < barline:
            if waiting and waiting[0].start <= now:
                pitch, start, length = waiting[0]
                until = min(start + length, barline)
                for index, value in enumerate(values(until - now)):
                    tie = "~" if index > 0 or start < now else ""
                    words.append(f"{tie}{pitch.letter}{SIGNS[pitch.semitones]}{pitch.octave}:{value}")
                if until == start + length:
                    waiting.popleft()
            else:
                until = min(waiting[0].start, barline) if waiting else barline
                words += [f"r:{value}" for value in values(until - now)]
            now = until
        lines.append(" ".join(words) + " |")
    return "\n".join(lines) + "\n"


def bars(plan):
    time, key, now, number = plan.time, plan.key, 0, 1
    if plan.pickup:
        yield Bar(None, time, key, plan.pickup)
        now = plan.pickup
    while now < plan.end:
        change = plan.changes.get(number, Change())
        time = change.time or time
        key = key if change.key is None else change.key
        yield Bar(change.mark, time, key, time.length)
        now, number = now + time.length, number + 1


def heading(bar):
    words = [f"[{bar.mark}]"] if bar.mark else []
    words.append(f"{bar.time.beats}/{bar.time.unit}")
    words.append(f"({abs(bar.key)}{'#' if bar.key > 0 else 'b'})" if bar.key else "(0)")
    if bar.length < bar.time.length:
        words.append("pickup")
    return words


@cache
def values(length):
    """Returns written lengths that add up to this one, longest first."""
    written = []
    while length:
        division = next(each for each in divisors(length.denominator) if length * each >= 1)
        if length == Fraction(3, 2 * division):
            written.append((length, f"{division}."))
            break
        written.append((Fraction(1, division), str(division)))
        length -= Fraction(1, division)
    # A dotted value is found last, but may be longer than those before it.
    return tuple(text for _, text in sorted(written, reverse=True))


def divisors(number):
    small = [each for each in range(1, isqrt(number) + 1) if number % each == 0]
    return sorted({*small, *(number // each for each in small)})
