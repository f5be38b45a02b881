#!/usr/bin/env python3
"""Listens to held notes in the built site, and to what's changed in the middle of one."""

import os
import sys

sys.dont_write_bytecode = True
import chromium
from listen import EARS, hear_peaks, set_tempo

# "do hold hold hold mi rest sol sol", with a guest two beats behind and to the right.
CODE = "major-0.2--7-0ttt2r44"


def heard(tab):
    """Each voice's sounds, as a start, a pitch and a length, in seconds from the first beat."""
    notes = tab.evaluate("ears.notes")
    voices = ([], [])
    for note in notes:
        start, length = note["start"] - notes[0]["start"], note["length"] - 0.06
        voices[note["pan"] > 0.5].append((round(start, 4), note["semitones"], round(length, 4)))
    return voices


def press(tab, *keys):
    for key in keys:
        event = f"new KeyboardEvent('keydown', {{ key: '{key}', bubbles: true }})"
        tab.evaluate(f"document.querySelector('#board').dispatchEvent({event})")


def expect(tab, leader, guest):
    tab.wait(14)
    voices = heard(tab)
    assert (voices[0][: len(leader)], voices[1][: len(guest)]) == (leader, guest), voices


def each_held_note_is_one_sound(tab):
    lap = [(0, 0, 2), (2, 4, 0.5), (3, 7, 0.5), (3.5, 7, 0.5)]
    part = [(4 * laps + start, *rest) for laps in range(3) for start, *rest in lap]
    expect(tab, part, [(start + 1, *rest) for start, *rest in part])
    assert len(tab.evaluate("ears.notes")) == 24


def a_held_note_never_dips_and_a_rest_is_silent(tab):
    tab.click("Frog +2")
    tab.wait(4)
    peaks = hear_peaks(tab, 50)  # The first beat is at 0.2 s.
    held = peaks[25:103]
    assert min(held) > 0.85 * max(held) > 0.05, held
    assert max(peaks[136:156]) < 0.001 < peaks[162], peaks[130:165]


def a_slower_tempo_stretches_the_rest_of_the_note(tab):
    set_tempo(tab, 60)
    expect(tab, [(0, 0, 3), (3, 4, 1)], [(1, 0, 4), (5, 4, 1)])


def a_faster_tempo_shortens_it(tab):
    set_tempo(tab, 150)
    expect(tab, [(0, 0, 1.8), (1.8, 4, 0.4)], [(1, 0, 1.6), (2.6, 4, 0.4)])


def a_hushed_voice_stops_on_the_next_beat_and_can_come_back_in_mid_note(tab):
    tab.click("You")
    tab.wait(0.5)
    tab.click("You")
    expect(tab, [(0, 0, 1), (1.5, 0, 0.5), (2, 4, 0.5)], [(1, 0, 2)])


def a_moved_note_changes_pitch_on_the_next_beat(tab):
    press(tab, "ArrowRight", "ArrowUp")
    expect(tab, [(0, 0, 1), (1, 2, 1), (2, 4, 0.5)], [(1, 2, 2)])


def a_new_rest_cuts_the_note_short(tab):
    press(tab, *3 * ["ArrowRight"], "r")
    expect(tab, [(0, 0, 1), (2, 4, 0.5)], [(1, 0, 1), (3, 4, 0.5)])


def a_new_hold_lengthens_the_note_that_is_being_sung(tab):
    tab.wait(1.7)
    press(tab, *6 * ["ArrowRight"], "t")
    expect(tab, [(0, 0, 2), (2, 4, 1), (3, 7, 0.5)], [(1, 0, 2), (3, 4, 1)])


with chromium.serve(os.environ["SITE"]) as site, chromium.start() as browser:
    for check in [
        each_held_note_is_one_sound,
        a_held_note_never_dips_and_a_rest_is_silent,
        a_slower_tempo_stretches_the_rest_of_the_note,
        a_faster_tempo_shortens_it,
        a_hushed_voice_stops_on_the_next_beat_and_can_come_back_in_mid_note,
        a_moved_note_changes_pitch_on_the_next_beat,
        a_new_rest_cuts_the_note_short,
        a_new_hold_lengthens_the_note_that_is_being_sung,
    ]:
        # Each check begins on the second beat, before the third has been sent to the speakers.
        tab = chromium.Tab(browser, f"{site}#{CODE}", EARS + "ears.hasEcho = false;")
        tab.click("Sing it")
        tab.wait(0.7)
        check(tab)
