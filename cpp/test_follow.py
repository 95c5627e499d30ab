"""Runs the caller, whose path is the argument, on its demo phrase and on WAV files."""
import math
import os
import struct
import subprocess
import sys
import tempfile

RATE = 44100
A_STRING = [0.3 * math.sin(math.tau * 110 * i / RATE) for i in range(RATE // 5)]


def follow(*args):
    """Returns the exit code, each event's kind, note and cause, and the error message."""
    run = subprocess.run([sys.argv[1], *args], capture_output=True, text=True, timeout=60)
    lines = [line.split() for line in run.stdout.splitlines()]
    return run.returncode, [f"{words[2]} {words[3]} {words[-1]}" for words in lines], run.stderr


def follow_file(contents):
    with tempfile.NamedTemporaryFile(suffix=".wav") as file:
        file.write(contents)
        file.flush()
        return follow(file.name)


def wav(encoding, channels, bits, data, rate=RATE):
    stride = channels * bits // 8
    layout = struct.pack("<IHHIIHH", 16, encoding, channels, rate, rate * stride, stride, bits)
    body = b"WAVEfmt " + layout + b"data" + struct.pack("<I", len(data)) + data
    return b"RIFF" + struct.pack("<I", len(body)) + body


def floats(samples):
    return wav(3, 1, 32, struct.pack(f"<{len(samples)}f", *samples))


def stereo(samples, bits):
    left = (int(x * 2 ** (bits - 1)).to_bytes(bits // 8, "little", signed=True) for x in samples)
    return wav(1, 2, bits, b"".join(sample + bytes(bits // 8) for sample in left))


code, events, _ = follow()
assert code == 0 and "bend D4 push" in events, events
assert [event for event in events if not event.startswith("bend")] == [
    "start A2 pick", "end A2 pick", "start C4 pick", "end C4 jump", "start D4 jump", "end D4 silence",
], events

one_note = ["start A2 pick", "end A2 flush"]
for contents in [floats(A_STRING)] + [stereo(A_STRING, bits) for bits in (16, 24, 32)]:
    assert follow_file(contents) == (0, one_note, "")

# The note still ends when the file goes bad partway.
assert follow_file(floats(A_STRING + [math.nan]))[:2] == (1, one_note)

for contents, message in [
    (b"hello", "isn't a WAV file"),
    (floats(A_STRING)[:30], "is incomplete"),
    (wav(1, 1, 8, b"\0\0"), "has an unknown encoding"),
    (wav(1, 1, 16, b"\0\0", rate=8000), "sample_rate is out of range"),
]:
    code, events, error = follow_file(contents)
    assert code == 1 and not events and message in error, error

# Every write to this fails, as it would on a full disk.
with open(os.devnull) as read_only:
    run = subprocess.run([sys.argv[1]], stdout=read_only, stderr=subprocess.PIPE, text=True, timeout=60)
assert run.returncode == 1 and "can't write" in run.stderr, run
