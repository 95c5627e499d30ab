"""Runs the caller, whose path is the argument, on its demo phrase and on WAV files."""
import itertools
import math
import os
import random
import struct
import subprocess
import sys
import tempfile

RATE = 44100
A_STRING = [0.3 * math.sin(math.tau * 110 * i / RATE) for i in range(RATE // 5)]


def follow(*args):
    """Returns the exit code, each event's kind, note and cause, and the error message."""
    run = subprocess.run([sys.argv[1], *args], capture_output=True, text=True, timeout=60)
    lines = [line.split() for line in run.stdout.splitlines()]
    return run.returncode, [f"{words[2]} {words[3]} {words[-1]}" for words in lines], run.stderr


def follow_file(contents):
    with tempfile.NamedTemporaryFile(suffix=".wav") as file:
        file.write(contents)
        file.flush()
        return follow(file.name)


def wav(encoding, channels, bits, data, rate=RATE):
    stride = channels * bits // 8
    layout = struct.pack("<IHHIIHH", 16, encoding, channels, rate, rate * stride, stride, bits)
    body = b"WAVEfmt " + layout + b"data" + struct.pack("<I", len(data)) + data
    return b"RIFF" + struct.pack("<I", len(body)) + body


def floats(samples):
    return wav(3, 1, 32, struct.pack(f"<{len(samples)}f", *samples))


def stereo(samples, bits):
    left = (int(x * 2 ** (bits - 1)).to_bytes(bits // 8, "little", signed=True) for x in samples)
    return wav(1, 2, bits, b"".join(sample + bytes(bits // 8) for sample in left))


code, events, _ = follow()
assert code == 0 and "bend D4 push" in events, events
assert [event for event in events if not event.startswith("bend")] == [
    "start A2 pick", "end A2 pick", "start C4 pick", "end C4 jump", "start D4 jump", "end D4 silence",
], events

# README.md shows all that the demo prints.
with open(os.path.join(os.path.dirname(__file__), "..", "README.md"), encoding="utf-8") as readme:
    shown = readme.read().split("```text\n")[1].split("```")[0]
printed = subprocess.run([sys.argv[1]], capture_output=True, text=True, check=True, timeout=60).stdout
assert printed == shown, printed

one_note = ["start A2 pick", "end A2 flush"]
for contents in [floats(A_STRING)] + [stereo(A_STRING, bits) for bits in (16, 24, 32)]:
    assert follow_file(contents) == (0, one_note, "")

# The note still ends when the file goes bad partway.
assert follow_file(floats(A_STRING + [math.nan]))[:2] == (1, one_note)

for contents, message in [
    (b"hello", "isn't a WAV file"),
    (floats(A_STRING)[:30], "is incomplete"),
    (wav(1, 1, 8, b"\0\0"), "has an unknown encoding"),
    (wav(1, 1, 16, b"\0\0", rate=8000), "sample_rate is out of range"),
]:
    code, events, error = follow_file(contents)
    assert code == 1 and not events and message in error, error

# Every write to this fails, as it would on a full disk.
with open(os.devnull) as read_only:
    run = subprocess.run([sys.argv[1]], stdout=read_only, stderr=subprocess.PIPE, text=True, timeout=60)
assert run.returncode == 1 and "can't write" in run.stderr, run


def read_midi(path):
    """Returns each message's tick and bytes, having checked that a tick is a millisecond."""
    with open(path, "rb") as file:
        contents = file.read()
    track = contents[22:]
    assert struct.unpack(">4sIHHH4sI", contents[:22]) == (b"MThd", 6, 0, 1, 500, b"MTrk", len(track))
    assert track[:7] == b"\0\xff\x51\x03" + (500_000).to_bytes(3, "big") and track[-4:] == b"\0\xff\x2f\0"

    messages, tick, rest = [], 0, iter(track[7:-4])
    for byte in rest:
        gap = byte & 127
        while byte > 127:
            byte = next(rest)
            gap = gap << 7 | byte & 127
        tick += gap
        messages.append((tick, " ".join(f"{next(rest):02X}" for _ in range(3))))
    return messages


def keys(messages):
    return [message[:5] for _, message in messages if message[0] in "89"]


with tempfile.TemporaryDirectory() as folder:
    mid, recording = os.path.join(folder, "out.mid"), os.path.join(folder, "in.wav")

    def midi_for(samples, code=0):
        with open(recording, "wb") as file:
            file.write(floats(samples))
        assert follow(recording, "--midi", mid)[0] == code
        return read_midi(mid)

    assert follow("--midi", mid) == follow()
    assert keys(read_midi(mid)) == ["90 2D", "80 2D", "90 3C", "80 3C", "90 3E", "80 3E"]

    assert follow("--midi", mid, "--channel", "16", "--synth-bend-range", "12", "--legato", "--loudness") == follow()
    messages = read_midi(mid)
    assert keys(messages) == ["9F 2D", "8F 2D", "9F 3C", "9F 3E", "8F 3C", "8F 3E"]
    assert messages[2][1] == "BF 06 0C" and messages[8][1] == "9F 2D 64" and messages[-1][1] == "BF 0B 7F"

    def printed(*args):
        return subprocess.run([sys.argv[1], *args], capture_output=True, check=True, timeout=60).stdout

    assert printed("--midi", mid, "--transposition", "-12") == printed()
    assert keys(read_midi(mid)) == ["90 21", "80 21", "90 30", "80 30", "90 32", "80 32"]

    os.remove(mid)
    for semitones in ["25", "-25", str(2**32)]:
        assert follow("--midi", mid, "--transposition", semitones) == (1, [], "follow: transposition is out of range\n")
        assert not os.path.exists(mid)

    # A wait of 20 s takes three bytes.
    messages = midi_for([0.0] * (20 * RATE) + A_STRING)
    assert 20_010 < messages[0][0] < 20_040
    assert messages[-3:] == [(20_200, "80 2D 40"), (20_200, "B0 78 00"), (20_200, "E0 00 40")]

    assert midi_for([]) == []
    assert keys(midi_for(A_STRING + [math.nan], code=1)) == ["90 2D", "80 2D"]

    for args, expected_code, message in [
        (["--channel", "17"], 1, "channel is out of range"),
        (["--synth-bend-range", "0"], 1, "synth_bend_range is out of range"),
        (["--synth-bend-range", "1"], 1, "synth_bend_range is out of range"),
        (["--midi", folder], 1, "can't write"),
        (["--midi", recording, recording], 1, "would replace the recording"),
        (["--channel", "1x"], 2, "usage"),
        (["--transposition", "1.5"], 2, "usage"),
        (["--transposition"], 2, "usage"),
        (["--midi"], 2, "usage"),
        (["--loud"], 2, "usage"),
        ([recording, recording], 2, "usage"),
    ]:
        code, _, error = follow(*args)
        assert code == expected_code and message in error, (args, code, error)


def put(path, contents):
    with open(path, "wb") as file:
        file.write(contents)


def contents_of(path):
    with open(path, "rb") as file:
        return file.read()


# The MIDI file's name is forgotten, or the two names are swapped.
with tempfile.TemporaryDirectory() as folder:
    take, other, mid = (os.path.join(folder, name) for name in ["take.wav", "other.wav", "take.mid"])
    put(take, floats(A_STRING))
    put(other, floats(A_STRING))
    for args in [[take], [take, other]]:
        code, _, error = follow("--midi", *args)
        assert code == 1 and take in error and contents_of(take) == floats(A_STRING), (args, code, error)

    for _ in range(2):
        assert follow("--midi", mid, take) == (0, one_note, "")
        assert keys(read_midi(mid)) == ["90 2D", "80 2D"]


def write_midi_over(contents, name, way, args):
    """Returns the exit code, whether the error names the path that was given, and what the file then holds."""
    with tempfile.TemporaryDirectory() as folder:
        path = given = os.path.join(folder, name)
        put(path, contents)
        if way:
            given = os.path.join(folder, "link.mid")
            way(path, given)
        put(os.path.join(folder, "in.wav"), floats(A_STRING))
        put(os.path.join(folder, "bad.wav"), floats(A_STRING + [math.nan]))
        code, _, error = follow("--midi", given, *(os.path.join(folder, arg) for arg in args))
        return code, given in error, contents_of(path)


# Only what a file holds says whether it may be replaced, whatever it's called and however it's reached.
MIDI_FILE = b"MThd\0\0\0\x06\0\x01\0\x01\0\x60MTrk\0\0\0\x04\0\xff\x2f\0"
dice = random.Random(0)
precious = [floats(A_STRING), stereo(A_STRING, 24), b"fLaC\0\0\0\x22", b"\0", bytes(4096), b"MThd is how one begins"]
precious += [MIDI_FILE[:size] for size in (1, 4, 13)] + [b"\n" + MIDI_FILE]
precious += [dice.randbytes(dice.randrange(1, 100)) for _ in range(5)]
for name, way in itertools.product(["take.wav", "take.mid"], [None, os.symlink, os.link]):
    for contents, args in itertools.product(precious, [[], ["in.wav"], ["bad.wav"], [name]]):
        assert write_midi_over(contents, name, way, args) == (1, True, contents), (contents[:20], name, way, args)

    for contents in [b"", MIDI_FILE]:
        code, _, written = write_midi_over(contents, name, way, ["in.wav"])
        assert code == 0 and written.startswith(b"MThd") and b"\x90\x2d" in written, (contents, name, way)

# A device or a pipe holds nothing that could be lost, and mustn't be read to find that out.
assert follow("--midi", os.devnull) == follow()
piped = subprocess.run([sys.argv[1], "--midi", "/dev/stderr"], capture_output=True, check=True, timeout=60)
assert piped.stderr.startswith(b"MThd")
