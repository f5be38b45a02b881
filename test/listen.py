#!/usr/bin/env python3
"""The page tests stop at the Speakers port. This listens to what the built site plays beyond it."""

import itertools
import math
import os
import pathlib
import sys
import time

sys.dont_write_bytecode = True
import chromium

CODE = "mixolydian-0.1.3.4.6.7--7-a2451376"
DELAYS = [0, 1, 3, 4, 6, 7]
MELODY = [-5, -1, 2, 4, -3, 0, 7, 5]  # In semitones above middle C.
SECONDS_A_BEAT = 0.5

EARS = pathlib.Path(__file__).with_name("ears.js").read_text()


def written_chords():
    """Each beat's notes, as the side that each comes from and its pitch."""
    chords = [[] for _ in range(DELAYS[-1] + 3 * len(MELODY))]
    for delay in DELAYS:
        pan = round(0.7 * math.sin(math.tau * delay / len(MELODY)), 2)
        for count, semitones in enumerate(3 * MELODY):
            chords[delay + count].append((pan, semitones))
    return [sorted(chord) for chord in chords]


def hear_performance(tab, seconds_a_beat=SECONDS_A_BEAT):
    tab.click("Sing it")
    tab.wait(36 * seconds_a_beat)
    for length in tab.evaluate("ears.notes.map(note => note.length)"):
        assert abs(length - seconds_a_beat - 0.06) < 0.001, f"a note and its consonant last {length} s"
    return check_chords(tab)


def check_chords(tab):
    """Checks that the notes which start together are those written, and returns when they start."""
    chords = {}
    for note in tab.evaluate("ears.notes.splice(0)"):
        chords.setdefault(note["start"], []).append((round(note["pan"], 2), note["semitones"]))
    starts = sorted(chords)
    for start, written in zip(starts, written_chords(), strict=True):
        assert sorted(chords[start]) == written, f"at {start} s, {chords[start]} isn't {written}"
    return starts


def set_tempo(tab, beats_a_minute):
    slider = "document.querySelector('.tempo input')"
    tab.evaluate(f"{slider}.value = {beats_a_minute}")
    tab.evaluate(f"{slider}.dispatchEvent(new Event('input', {{ bubbles: true }}))")


def check_steady(starts, seconds_a_beat):
    for beat, (start, following) in enumerate(itertools.pairwise(starts)):
        length = following - start
        assert abs(length - seconds_a_beat) < 1e-6, f"beat {beat} is {length} s, not {seconds_a_beat}"


def hear_peaks(tab, slices_a_second=4):
    """The loudest sample that reached the speakers, in each slice of a second."""
    tab.evaluate(f"void ears.findPeaks({slices_a_second})")
    while not (peaks := tab.evaluate("ears.peaks")):
        tab.wait(0.001)  # The page only gets its recording while its clock runs.
        time.sleep(0.1)
    return peaks


def six_voices_sing_in_tune_and_whole_beats_apart(tab):
    starts = hear_performance(tab)
    for beat, start in enumerate(starts):
        assert abs(start - starts[0] - beat * SECONDS_A_BEAT) < 1e-6, f"beat {beat} is at {start} s"

    # The hand sets off 0.2 s after the click, and the consonant comes 0.06 s before that.
    assert abs(starts[0] - 0.14) < 0.005, starts[0]
    peaks = hear_peaks(tab)
    assert all(0.05 < peak < 1 for peak in peaks[1:62]), peaks


def the_beat_is_steady_at_a_tempo_that_divides_a_minute_unevenly(tab):
    set_tempo(tab, 175)
    check_steady(hear_performance(tab, 60 / 175), 60 / 175)


def any_device_that_can_make_a_beat_within_a_beat_keeps_time(tab):
    for tempo in [60, 95, 120, 180]:
        seconds_a_beat = 60 / tempo
        set_tempo(tab, tempo)
        tab.evaluate(f"ears.secondsToSynthesize = {0.9 * seconds_a_beat / len(DELAYS)}")
        check_steady(hear_performance(tab, seconds_a_beat), seconds_a_beat)


def voices_stay_together_on_a_slow_device_while_the_tempo_changes(tab):
    tab.evaluate("ears.secondsToSynthesize = 0.05")
    tab.click("Sing it")

    for turn in range(180):
        set_tempo(tab, 120 + 5 * (turn % 13))
        tab.wait(0.1)
    check_chords(tab)


def voices_start_together_when_their_notes_could_not_be_made_ahead(tab):
    tab.evaluate("ears.secondsToSynthesize = 0.05")
    toggle_all = "document.querySelectorAll('.guest-list button').forEach(it => it.click())"
    tab.evaluate(toggle_all)
    tab.click("Sing it")
    tab.wait(4.2)
    tab.evaluate(toggle_all)
    tab.wait(1)
    starts = tab.evaluate("ears.notes.map(note => note.start)")
    assert starts.count(starts[0]) == len(DELAYS), starts


def stop_silences_the_room_until_they_sing_again(tab):
    tab.click("Sing it")
    tab.wait(4.05)  # The ninth beat has been sent to the speakers, and hasn't begun.
    tab.click("Stop")
    tab.wait(1.95)
    tab.click("Sing it")
    tab.wait(2)

    # The echo lasts for 1.3 s.
    peaks = hear_peaks(tab)
    assert peaks[17] < peaks[15] / 4 and max(peaks[22:24]) < 0.001, peaks
    assert min(peaks[25:32]) > 0.05, peaks


def the_last_note_fades_out_without_a_click(tab):
    tab.evaluate("ears.hasEcho = false")
    hear_performance(tab)
    peaks = hear_peaks(tab, 200)
    last = max(at for at, peak in enumerate(peaks) if peak > 0)
    assert peaks[last] < peaks[last - 40] / 10, peaks[last - 40 : last + 1]


if __name__ == "__main__":
    with chromium.serve(os.environ["SITE"]) as site, chromium.start() as browser:
        for check in [
            six_voices_sing_in_tune_and_whole_beats_apart,
            the_beat_is_steady_at_a_tempo_that_divides_a_minute_unevenly,
            any_device_that_can_make_a_beat_within_a_beat_keeps_time,
            voices_stay_together_on_a_slow_device_while_the_tempo_changes,
            voices_start_together_when_their_notes_could_not_be_made_ahead,
            stop_silences_the_room_until_they_sing_again,
            the_last_note_fades_out_without_a_click,
        ]:
            check(chromium.Tab(browser, f"{site}#{CODE}", EARS))
