"""Tests the sample caller, on its demo phrase and on WAV files. The caller's path is the first argument."""
import itertools
import math
import os
import random
import struct
import subprocess
import sys
import tempfile
import unittest
from pathlib import Path

README = Path(__file__).parents[2] / "README.md"

RATE = 44100
A_STRING = [0.3 * math.sin(math.tau * 110 * i / RATE) for i in range(RATE // 5)]
ONE_NOTE = ["start A2 pick", "end A2 flush"]

INTEGERS, FLOATS, EXTENSIBLE = 1, 3, 0xFFFE


def run(*args, stdout=subprocess.PIPE):
    return subprocess.run([sys.argv[1], *args], stdout=stdout, stderr=subprocess.PIPE, timeout=60)


def follow(*args):
    """Returns the exit code, each event's kind, note and cause, and the error message."""
    ran = run(*args)
    lines = [line.split() for line in ran.stdout.decode().splitlines()]
    return ran.returncode, [f"{words[2]} {words[3]} {words[-1]}" for words in lines], ran.stderr.decode()


def printed(*args):
    """Returns all that a run prints, which has to succeed."""
    ran = run(*args)
    ran.check_returncode()
    return ran.stdout.decode()


def chunk(name, contents):
    return name + struct.pack("<I", len(contents)) + contents + bytes(len(contents) % 2)


def format_chunk(encoding, channels, bits, rate=RATE, extension=b""):
    stride = channels * bits // 8
    return chunk(b"fmt ", struct.pack("<HHIIHH", encoding, channels, rate, rate * stride, stride, bits) + extension)


def wav(*chunks):
    return chunk(b"RIFF", b"WAVE" + b"".join(chunks))


def floats(samples):
    return wav(format_chunk(FLOATS, 1, 32), chunk(b"data", struct.pack(f"<{len(samples)}f", *samples)))


def integer(sample, bits):
    return int(sample * 2 ** (bits - 1)).to_bytes(bits // 8, "little", signed=True)


def stereo(samples, bits):
    data = b"".join(integer(sample, bits) + integer(0, bits) for sample in samples)
    return wav(format_chunk(INTEGERS, 2, bits), chunk(b"data", data))


def a3_string(seconds):
    return math.exp(-seconds) * sum(0.2 / k * math.sin(math.tau * 220 * k * seconds) for k in range(1, 7))


def keys(messages):
    return [message[:5] for _, message in messages if message[0] in "89"]


class CallerTest(unittest.TestCase):
    """Gives each test a folder of its own."""

    def setUp(self):
        folder = tempfile.TemporaryDirectory()
        self.addCleanup(folder.cleanup)
        self.folder = Path(folder.name)
        self.mid = self.folder / "take.mid"

    def put(self, contents, name="take.wav"):
        path = self.folder / name
        path.write_bytes(contents)
        return path

    def read_midi(self):
        """Returns each message's tick and bytes, having checked that a tick is a millisecond."""
        contents = self.mid.read_bytes()
        track = contents[22:]
        self.assertEqual(struct.unpack(">4sIHHH4sI", contents[:22]), (b"MThd", 6, 0, 1, 500, b"MTrk", len(track)))
        self.assertEqual(track[:7], b"\0\xff\x51\x03" + (500_000).to_bytes(3, "big"))
        self.assertEqual(track[-4:], b"\0\xff\x2f\0")

        messages, tick, rest = [], 0, iter(track[7:-4])
        for byte in rest:
            gap = byte & 127
            while byte > 127:
                byte = next(rest)
                gap = gap << 7 | byte & 127
            tick += gap
            messages.append((tick, " ".join(f"{next(rest):02X}" for _ in range(3))))
        return messages


class Printing(CallerTest):
    def test_the_demo_is_two_picks_a_hammer_on_and_a_bend(self):
        code, events, _ = follow()
        self.assertEqual(code, 0)
        self.assertIn("bend D4 push", events)
        self.assertEqual(
            [event for event in events if not event.startswith("bend")],
            ["start A2 pick", "end A2 pick", "start C4 pick", "end C4 jump", "start D4 jump", "end D4 silence"],
        )

    def test_the_readme_shows_all_that_the_demo_prints(self):
        shown = README.read_text(encoding="utf-8").split("```text\n")[1].split("```")[0]
        self.assertEqual(printed(), shown)

    def test_a_failure_to_print_is_reported(self):
        # Every write to this fails, as it would on a full disk.
        with open(os.devnull) as read_only:
            ran = run(stdout=read_only)
        self.assertEqual(ran.returncode, 1)
        self.assertIn(b"can't write", ran.stderr)


class Recordings(CallerTest):
    def test_each_encoding_is_read(self):
        for contents in [floats(A_STRING)] + [stereo(A_STRING, bits) for bits in (16, 24, 32)]:
            self.assertEqual(follow(self.put(contents)), (0, ONE_NOTE, ""))

    def test_the_layout_of_a_file_makes_no_difference(self):
        rate = 48000
        data = b"".join(integer(a3_string(i / rate), 24) for i in range(2 * rate))
        plain, samples = format_chunk(INTEGERS, 1, 24, rate), chunk(b"data", data)
        expected = printed(self.put(wav(plain, samples)))
        self.assertIn("start A3", expected)

        # The extension's size, the bits that are used, the speaker, and the GUID that stands for integers.
        extension = struct.pack("<HHI", 22, 24, 4) + bytes.fromhex("0100000000001000800000aa00389b71")
        for layout, contents in [
            ("extensible", wav(format_chunk(EXTENSIBLE, 1, 24, rate, extension), samples)),
            ("a chunk of odd size", wav(plain, chunk(b"LIST", b"INFOx"), samples)),
            ("data of unknown size", wav(plain, b"data\xff\xff\xff\xff" + data)),
        ]:
            with self.subTest(layout):
                self.assertEqual(printed(self.put(contents)), expected)

    def test_the_note_still_ends_when_the_file_goes_bad_partway(self):
        self.assertEqual(follow(self.put(floats(A_STRING + [math.nan])))[:2], (1, ONE_NOTE))

    def test_a_file_that_cannot_be_followed_is_refused(self):
        for contents, message in [
            (b"hello", "isn't a WAV file"),
            (floats(A_STRING)[:30], "is incomplete"),
            (wav(format_chunk(INTEGERS, 1, 8), chunk(b"data", b"\0\0")), "has an unknown encoding"),
            (wav(format_chunk(INTEGERS, 1, 16, rate=8000), chunk(b"data", b"\0\0")), "sample_rate is out of range"),
        ]:
            with self.subTest(message):
                code, events, error = follow(self.put(contents))
                self.assertEqual((code, events), (1, []))
                self.assertIn(message, error)


class MidiFiles(CallerTest):
    def midi_for(self, samples, code=0):
        self.assertEqual(follow(self.put(floats(samples)), "--midi", self.mid)[0], code)
        return self.read_midi()

    def test_the_demo_is_written_and_printed_as_usual(self):
        self.assertEqual(follow("--midi", self.mid), follow())
        self.assertEqual(keys(self.read_midi()), ["90 2D", "80 2D", "90 3C", "80 3C", "90 3E", "80 3E"])

    def test_the_options_change_only_the_messages(self):
        options = ["--channel", "16", "--synth-bend-range", "12", "--legato", "--loudness"]
        self.assertEqual(follow("--midi", self.mid, *options), follow())
        messages = self.read_midi()
        self.assertEqual(keys(messages), ["9F 2D", "8F 2D", "9F 3C", "9F 3E", "8F 3C", "8F 3E"])
        self.assertEqual([messages[at][1] for at in (2, 8, -1)], ["BF 06 0C", "9F 2D 64", "BF 0B 7F"])

    def test_a_transposition_changes_only_the_keys(self):
        self.assertEqual(printed("--midi", self.mid, "--transposition", "-12"), printed())
        self.assertEqual(keys(self.read_midi()), ["90 21", "80 21", "90 30", "80 30", "90 32", "80 32"])

    def test_a_transposition_that_is_out_of_range_writes_nothing(self):
        for semitones in ["25", "-25", str(2**32)]:
            refusal = (1, [], "follow: transposition is out of range\n")
            self.assertEqual(follow("--midi", self.mid, "--transposition", semitones), refusal)
            self.assertFalse(self.mid.exists())

    def test_a_wait_of_20_seconds_takes_three_bytes(self):
        messages = self.midi_for([0.0] * (20 * RATE) + A_STRING)
        self.assertTrue(20_010 < messages[0][0] < 20_040, messages[0])
        self.assertEqual(messages[-3:], [(20_200, "80 2D 40"), (20_200, "B0 78 00"), (20_200, "E0 00 40")])

    def test_an_empty_recording_gives_no_messages(self):
        self.assertEqual(self.midi_for([]), [])

    def test_a_recording_that_goes_bad_is_written_up_to_there(self):
        self.assertEqual(keys(self.midi_for(A_STRING + [math.nan], code=1)), ["90 2D", "80 2D"])

    def test_a_recording_that_is_missing_is_named_and_writes_nothing(self):
        code, events, error = follow("--midi", self.mid, self.folder / "missing.wav")
        self.assertEqual((code, events), (1, []))
        self.assertIn("missing.wav", error)
        self.assertFalse(self.mid.exists())

    def test_bad_arguments_are_refused(self):
        take = self.put(floats(A_STRING + [math.nan]))
        for args, expected_code, message in [
            (["--channel", "17"], 1, "channel is out of range"),
            (["--synth-bend-range", "0"], 1, "synth_bend_range is out of range"),
            (["--synth-bend-range", "1"], 1, "synth_bend_range is out of range"),
            (["--midi", self.folder], 1, "can't write"),
            (["--midi", take, take], 1, "would replace the recording"),
            (["--channel", "1x"], 2, "usage"),
            (["--transposition", "1.5"], 2, "usage"),
            (["--transposition"], 2, "usage"),
            (["--midi"], 2, "usage"),
            (["--loud"], 2, "usage"),
            ([take, take], 2, "usage"),
        ]:
            with self.subTest(args):
                code, _, error = follow(*args)
                self.assertEqual(code, expected_code)
                self.assertIn(message, error)


class ReplacingFiles(CallerTest):
    """Only what a file holds says whether it may be replaced, whatever it's called and however it's reached."""

    MIDI_FILE = b"MThd\0\0\0\x06\0\x01\0\x01\0\x60MTrk\0\0\0\x04\0\xff\x2f\0"
    NAMES_AND_LINKS = list(itertools.product(["take.wav", "take.mid"], [None, os.symlink, os.link]))

    def write_midi_over(self, contents, name, link, args):
        """Returns the exit code, whether the error names the path that was given, and what the file then holds."""
        for old in self.folder.iterdir():
            old.unlink()

        path = given = self.put(contents, name)
        if link:
            given = self.folder / "link.mid"
            link(path, given)
        self.put(floats(A_STRING), "in.wav")
        self.put(floats(A_STRING + [math.nan]), "bad.wav")
        code, _, error = follow("--midi", given, *(self.folder / arg for arg in args))
        return code, str(given) in error, path.read_bytes()

    def test_a_recording_survives_a_forgotten_name_or_swapped_names(self):
        take, other = self.put(floats(A_STRING)), self.put(floats(A_STRING), "other.wav")
        for args in [[take], [take, other]]:
            code, _, error = follow("--midi", *args)
            self.assertEqual((code, take.read_bytes()), (1, floats(A_STRING)))
            self.assertIn(str(take), error)

    def test_the_caller_replaces_its_own_midi_file(self):
        take = self.put(floats(A_STRING))
        for _ in range(2):
            self.assertEqual(follow("--midi", self.mid, take), (0, ONE_NOTE, ""))
            self.assertEqual(keys(self.read_midi()), ["90 2D", "80 2D"])

    def test_an_empty_file_or_a_midi_file_is_replaced(self):
        for (name, link), contents in itertools.product(self.NAMES_AND_LINKS, [b"", self.MIDI_FILE]):
            with self.subTest(contents=contents, name=name, link=link):
                code, _, written = self.write_midi_over(contents, name, link, ["in.wav"])
                self.assertEqual((code, written[:4]), (0, b"MThd"))
                self.assertIn(b"\x90\x2d", written)

    def test_any_other_file_is_left_as_it_is(self):
        dice = random.Random(0)
        precious = [floats(A_STRING), stereo(A_STRING, 24), b"fLaC\0\0\0\x22", b"\0", bytes(4096)]
        precious += [b"MThd is how one begins", b"\n" + self.MIDI_FILE] + [self.MIDI_FILE[:size] for size in (1, 4, 13)]
        precious += [dice.randbytes(dice.randrange(1, 100)) for _ in range(5)]
        for (name, link), contents in itertools.product(self.NAMES_AND_LINKS, precious):
            for args in [[], ["in.wav"], ["bad.wav"], [name]]:
                with self.subTest(contents=contents[:20], name=name, link=link, args=args):
                    self.assertEqual(self.write_midi_over(contents, name, link, args), (1, True, contents))

    def test_a_device_or_a_pipe_is_written_without_being_read(self):
        self.assertEqual(follow("--midi", os.devnull), follow())
        piped = run("--midi", "/dev/stderr")
        self.assertEqual((piped.returncode, piped.stderr[:4]), (0, b"MThd"))


if __name__ == "__main__":
    unittest.main(argv=sys.argv[:1] + sys.argv[2:])
