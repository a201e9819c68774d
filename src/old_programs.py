"""Converts between Stet's records, which count ticks, and the old programs', which use fractions."""

from fractions import Fraction

from old_shop import music, reader, writer
from stet import Accidental, Key, Letter, Measure, Note, Pitch, Reading, Time, Unreadable

SEMITONES = {
    Accidental.double_flat: -2,
    Accidental.flat: -1,
    Accidental.natural: 0,
    Accidental.sharp: 1,
    Accidental.double_sharp: 2,
}
ACCIDENTALS = {semitones: accidental for accidental, semitones in SEMITONES.items()}


def read(text, ticks_per_whole):
    def ticks(fraction):
        count, remainder = divmod(fraction.numerator * ticks_per_whole, fraction.denominator)
        if remainder:
            raise Unreadable(f"{fraction} of a whole note is too fine to compare")
        return count

    def measure(bar):
        pickup = None if bar.length == bar.time.length else ticks(bar.length)
        return Measure(bar.mark, Time(*bar.time), Key(bar.key), pickup)

    def note(old):
        letter, semitones, octave = old.pitch
        pitch = Pitch(Letter(letter.lower()), ACCIDENTALS[semitones], octave)
        return Note(pitch, ticks(old.start), ticks(old.length))

    try:
        reading = reader.read(text)
    except reader.Unreadable as problem:
        raise Unreadable(str(problem)) from None
    return Reading(list(map(measure, reading.bars)), list(map(note, reading.notes)), reading.begins_tied)


def write(plan, part, ticks_per_whole):
    def fraction(ticks):
        return Fraction(ticks, ticks_per_whole)

    def old_change(change):
        time = None if change.time is None else music.Time(*change.time)
        return music.Change(change.mark, time, None if change.key is None else change.key.sharps)

    def old_note(note):
        letter, accidental, octave = note.pitch
        pitch = music.Pitch(letter.upper(), SEMITONES[accidental], octave)
        return music.Note(pitch, fraction(note.start), fraction(note.length))

    old_plan = music.Plan(
        music.Time(*plan.time),
        plan.key.sharps,
        None if plan.pickup is None else fraction(plan.pickup),
        {number: old_change(change) for number, change in plan.changes.items()},
        fraction(plan.end),
    )
    return writer.write(part.name, old_plan, map(old_note, part.notes))
