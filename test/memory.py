#!/usr/bin/env python3
"""Checks that the built program, $PROGRAM, needs little memory for a large file, even a damaged one."""
import os
import struct
import subprocess

import runner

FILE_SIZE = 2 << 30  # The file is sparse, so it takes no room.
MAX_MEMORY = 100 << 20

ENTRY = struct.pack("<Q1sBQQQQ", 1, b"w", 1, 1, 4, 0, 16)  # Four f32s, named w
HEADER = b"TENSORS1" + struct.pack("<Q", len(ENTRY)) + ENTRY


def run_with_a_bit_flipped(bit, weights):
    """Returns the exit code, once it has checked the run's peak memory."""
    damaged = bytearray(HEADER)
    damaged[bit // 8] ^= 1 << bit % 8
    with open("in", "wb") as file:
        file.write(damaged + struct.pack("<4f", *weights))
        file.truncate(FILE_SIZE)
    return run(f"bit {bit} of the header, before {weights},", "--to", "f16")


def run(case, *options):
    process = subprocess.Popen(
        [os.environ["PROGRAM"], "in", "/dev/null", *options],
        stdout=subprocess.DEVNULL,
        stderr=subprocess.DEVNULL,
    )
    _, status, usage = os.wait4(process.pid, 0)
    os.remove("in")
    peak = usage.ru_maxrss * (1 if os.uname().sysname == "Darwin" else 1024)
    assert peak < MAX_MEMORY, f"{case} took {peak >> 20} MiB"
    return os.waitstatus_to_exitcode(status)


def test_a_damaged_size_of_the_entries_is_refused():
    assert run_with_a_bit_flipped(8 * 8 + 30, [0.1, -0.2, 0.3, 0.4]) == 1


def test_no_damaged_bit_takes_much_memory():
    # Taken for an entry, these have a name that's far too long, one of 1 GB that fits, and none.
    for weights in [[0.1, -0.2, 0.3, 0.4], [1, 0, 0.5, 0], [0, 0, 0, 0]]:
        for bit in range(8 * len(HEADER)):
            assert run_with_a_bit_flipped(bit, weights) in (0, 1), (bit, weights)


def test_trying_a_type_takes_little_memory():
    size = 2 * MAX_MEMORY
    entry = struct.pack("<Q1sBQQQQ", 1, b"w", 1, 1, size // 4, 0, size)
    with open("in", "wb") as file:
        file.write(HEADER[:16] + entry)
        file.truncate(len(HEADER) + size)
    assert run("a trial", "--to", "f16,keep", "--limit", "error=1%") == 0


if __name__ == "__main__":
    runner.run_tests(__file__)
