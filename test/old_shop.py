#!/usr/bin/env python3
"""Tests the shop's older programs by themselves, against answers worked out by hand."""

import sys
import unittest
from fractions import Fraction
from pathlib import Path

sys.dont_write_bytecode = True
sys.path.insert(0, str(Path(__file__).resolve().parent.parent))

from old_shop.music import Bar, Change, Note, Pitch, Plan, Time
from old_shop.reader import Unreadable, dotted_length, read
from old_shop.writer import values, write

SIGNS = {-2: "bb", -1: "b", 0: "", 1: "#", 2: "##"}


def pitches(text):
    return " ".join(f"{pitch.letter}{SIGNS[pitch.semitones]}{pitch.octave}" for pitch, _, _ in read(text).notes)


def rhythm(text):
    return " ".join(f"{start}+{length}" for _, start, length in read(text).notes)


class ReaderTest(unittest.TestCase):
    def test_lengths_carry_forward_over_rests_and_barlines(self):
        self.assertEqual(rhythm("3/4 (0) C4:4. D | E r:8 F G |"), "0+3/8 3/8+3/8 3/4+3/8 5/4+1/8 11/8+1/8")
        self.assertEqual(rhythm("3/4 (0) C4:4.. D:16 E:12 r F |"), "0+7/16 7/16+1/16 1/2+1/12 2/3+1/12")

    def test_octaves_follow_the_nearest_letter(self):
        self.assertEqual(pitches("4/4 (0) C4:4 F C G | r C G4 C |"), "C4 F4 C4 G3 C4 G4 C5")
        self.assertEqual(pitches("3/4 (0) Fb4:4 B# Fb |"), "Fb4 B#4 Fb4")

    def test_accidentals_last_until_the_barline_in_their_own_octave(self):
        self.assertEqual(pitches("4/4 (0) F#4:4 F F5 F4 | F F## Fn F |"), "F#4 F#4 F5 F#4 F4 F##4 F4 F4")

    def test_the_key_reaches_every_octave(self):
        self.assertEqual(pitches("3/4 (2#) F4:4 C6 G | (2b) B E A |"), "F#4 C#6 G5 Bb5 Eb6 A6")

    def test_a_tie_keeps_its_accidental_for_that_note_alone(self):
        self.assertEqual(pitches("2/4 (0) F#4:2 | ~F:4 F |"), "F#4 F4")
        self.assertEqual(pitches("2/4 (0) F#4:2 | ~F#:4 F |"), "F#4 F#4")
        self.assertEqual(rhythm("2/4 (0) F#4:2 | ~F:4 F |"), "0+3/4 3/4+1/4")

    def test_a_mark_forgets_nothing(self):
        self.assertEqual(pitches("1/4 (1#) E5:4 | [A] F |"), "E5 F#5")

    def test_a_passage_may_begin_with_a_tie(self):
        reading = read("[B] 1/4 (0) ~Eb4:4 |")
        self.assertEqual(reading.notes, [Note(Pitch("E", -1, 4), 0, Fraction(1, 4))])
        self.assertTrue(reading.begins_tied)

    def test_bars(self):
        self.assertEqual(
            read("= Flöte | Piccolo\n3/4 (1b) pickup r:4 |\n[A] 2/2 r:1 |\n").bars,
            [Bar(None, Time(3, 4), -1, Fraction(1, 4)), Bar("A", Time(2, 2), -1, 1)],
        )

    def test_refusals(self):
        for text, problem in [
            ("C4:4 |", "needs a time signature and a key"),
            ("1/4 C4:4 |", "needs a time signature and a key"),
            ("1/4 (0) C:4 |", "no pitch to take its octave from"),
            ("1/4 (0) C4 |", "no length to carry forward"),
            ("1/4 (0) ~C4:4 |", "no pitch to take its accidental from"),
            ("2/4 (0) C4:4 ~D |", "tied to a rest or another pitch"),
            ("3/4 (0) C4:4 r ~C |", "tied to a rest or another pitch"),
            ("2/4 (0) r:4 ~Cn4 |", "tied to a rest or another pitch"),
            ("2/4 (0) B9:4 C |", "outside octaves 0 to 9"),
            ("2/4 (0) C4:4 C | C |", "before barline 2: the bar adds up to 1/4, not 2/4"),
            ("2/4 (0) C4:4 C C |", "adds up to 3/4"),
            ("2/4 (0) C4:2 | pickup C:4 |", "a short first bar"),
            ("2/4 (0) pickup C4:2 |", "a short first bar"),
            ("1/4 (0) H4:4 |", "isn't a note or a rest"),
            ("1/4 (0) C4:4", "no barline"),
        ]:
            with self.subTest(text), self.assertRaisesRegex(Unreadable, problem):
                read(text)


class WriterTest(unittest.TestCase):
    def test_every_detail_is_written_and_reads_back(self):
        notes = [
            Note(Pitch("D", 0, 5), Fraction(0), Fraction(1, 4)),
            Note(Pitch("B", -1, 4), Fraction(5, 8), Fraction(5, 8)),
        ]
        changes = {2: Change(mark="A", time=Time(2, 4), key=0)}
        text = write("Oboe", Plan(Time(3, 4), -1, Fraction(1, 4), changes, end=Fraction(2)), notes)
        self.assertEqual(
            text.splitlines(),
            [
                "= Oboe",
                "3/4 (1b) pickup Dn5:4 |",
                "3/4 (1b) r:4. Bb4:4. |",
                "[A] 2/4 (0) ~Bb4:4 r:4 |",
                "2/4 (0) r:2 |",
            ],
        )
        self.assertEqual(read(text).notes, notes)

    def test_values(self):
        for length, written in [("2", "1 1"), ("7/8", "2 4."), ("5/8", "2 8"), ("7/12", "2 12"), ("1/5", "5")]:
            with self.subTest(length):
                self.assertEqual(" ".join(values(Fraction(length))), written)

    def test_any_length_has_values_that_add_up_and_go_longest_first(self):
        for denominator in [*range(1, 129), 256, 385, 1001, 3840]:
            for numerator in range(1, 4 * denominator + 1):
                length = Fraction(numerator, denominator)
                shown = [dotted_length(int(value.rstrip(".")), value.count(".")) for value in values(length)]
                self.assertEqual(sum(shown), length)
                self.assertEqual(shown, sorted(shown, reverse=True), f"the values of {length}")


unittest.main()
