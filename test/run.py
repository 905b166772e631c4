#!/usr/bin/env python3
"""Runs the built program, $PROGRAM, on files that Python writes and reads by itself."""
import contextlib
import ctypes
import itertools
import math
import os
import random
import shutil
import signal
import stat
import struct
import subprocess
import time
import unittest

import runner

F32, F16, BF16 = 1, 2, 3
ME, COLLEAGUE = os.geteuid(), 12345
CAP_CHOWN, CAP_DAC_OVERRIDE, CAP_DAC_READ_SEARCH, CAP_FOWNER = range(4)


def header(code, count):
    """The header of a checkpoint with one tensor, named w."""
    byte_length = count * (4 if code == F32 else 2)
    entry = struct.pack("<Q1sBQQQQ", 1, b"w", code, 1, count, 0, byte_length)
    return b"TENSORS1" + struct.pack("<Q", len(entry)) + entry


def write(path, contents):
    with open(path, "wb") as file:
        file.write(contents)


def read(path):
    with open(path, "rb") as file:
        return file.read()


def write_input(value=0):
    """Writes a checkpoint named "in" that has just this one f32, and returns its bytes."""
    contents = header(F32, 1) + struct.pack("<f", value)
    write("in", contents)
    return contents


def run(*arguments, exit_code=0, first=None, stdin=None):
    command = [os.environ["PROGRAM"], *arguments]
    done = subprocess.run(command, stdin=stdin, capture_output=True, text=True, preexec_fn=first)
    assert done.returncode == exit_code, (arguments, done.returncode, done.stderr)
    return done


def shell(command):
    subprocess.run(command, shell=True, check=True)


def convert(source, target, to):
    """Returns the tensor's element count, its five counts and its largest error."""
    *counts, error = run(source, target, "--to", to).stdout.splitlines()[1].split()[3:]
    (single,) = struct.unpack("f", struct.pack("f", float(error)))
    return [int(count) for count in counts] + [single]


@contextlib.contextmanager
def stopped_run(count, output, *options):
    """Converts `count` zeros from "zeros", and stops the run once it has begun its copy.

    When the block ends, the run goes on, and is waited for.
    """
    write("zeros", header(F32, count))
    os.truncate("zeros", len(header(F32, count)) + 4 * count)  # It's sparse, so it takes no room.
    time.sleep(0.02)  # A change within one tick of the disk's clock would move no time.
    process = subprocess.Popen(
        [os.environ["PROGRAM"], "zeros", output, "--to", "f16", *options],
        stdout=subprocess.DEVNULL,
        stderr=subprocess.PIPE,
        text=True,
        preexec_fn=stop_ignoring_signals,
    )
    folder, copy = os.path.split(output)
    while True:
        process.send_signal(signal.SIGSTOP)
        assert os.WIFSTOPPED(os.waitpid(process.pid, os.WUNTRACED)[1])
        if any(name.startswith(f".{copy}.") for name in os.listdir(folder or ".")):
            break
        process.send_signal(signal.SIGCONT)
        time.sleep(0.0005)
    try:
        yield process
    finally:
        process.send_signal(signal.SIGCONT)
        process.wait()


def stop_ignoring_signals():
    # A script that's run in the background or by nohup ignores these, and its children would too.
    for number in [signal.SIGINT, signal.SIGHUP]:
        signal.signal(number, signal.SIG_DFL)


def interrupt_a_long_run(number, *options):
    """Sends a signal to a run that's at work on its copy, and returns the files that it left."""
    names = set(os.listdir()) | {"zeros"}
    with stopped_run(1 << 32, "new", *options) as process:
        process.send_signal(signal.SIGCONT)
        time.sleep(0.1)
        process.send_signal(number)
    assert process.returncode == -number
    return set(os.listdir()) - names


def skip_unless_root():
    if ME != 0 or os.uname().sysname != "Linux":
        raise unittest.SkipTest("only root, on Linux, can make a colleague's files")


def give_up_privileges():
    """Makes root's next program keep to the permissions that any other user has to."""
    for capability in [CAP_CHOWN, CAP_DAC_OVERRIDE, CAP_DAC_READ_SEARCH, CAP_FOWNER]:
        pr_capbset_drop = 24
        assert ctypes.CDLL(None).prctl(pr_capbset_drop, capability, 0, 0, 0) == 0


def share(folder, mode, folder_owner, name, file_owner):
    """Makes a folder and a file in it, which my group may write."""
    os.mkdir(folder)
    write(f"{folder}/{name}", b"earlier")
    for path, owner, bits in [(f"{folder}/{name}", file_owner, 0o664), (folder, folder_owner, mode)]:
        os.chown(path, owner, os.getegid())
        os.chmod(path, bits)


def test_half_floats_match_python():
    rng = random.Random(1)
    count = 200_001
    values = [rng.uniform(-1, 1) * 2 ** rng.randint(-26, 15) for _ in range(count)]
    data = struct.pack(f"<{count}f", *values)
    before = struct.unpack(f"<{count}f", data)
    halves = struct.pack(f"<{count}e", *before)
    pairs = list(zip(before, struct.unpack(f"<{count}e", halves)))
    flushed = sum(old != 0 and new == 0 for old, new in pairs)
    subnormal = sum(0 < abs(new) < 2**-14 for _, new in pairs)
    exact = sum(old == new and not 0 < abs(new) < 2**-14 for old, new in pairs)
    rounded = count - exact - subnormal - flushed
    error = max(abs(old - new) for old, new in pairs)

    write("in", header(F32, count) + data)
    assert convert("in", "out", "f16") == [count, exact, rounded, 0, subnormal, flushed, error]
    assert read("out") == header(F16, count) + halves


def test_every_16_bit_value_survives_a_round_trip():
    for code, name, infinity in [(F16, "f16", 0x7C00), (BF16, "bf16", 0x7F80)]:
        elements = [bits for bits in range(1 << 16) if bits & 0x7FFF <= infinity]
        write("in", header(code, len(elements)) + struct.pack(f"<{len(elements)}H", *elements))
        assert convert("in", "wide", "f32") == [len(elements), len(elements), 0, 0, 0, 0, 0]
        assert convert("wide", "back", name)[-1] == 0
        assert read("back") == read("in")


def test_a_link_to_the_original_is_not_overwritten():
    original = write_input(0.1)
    os.symlink("in", "soft")
    os.link("in", "hard")
    for link in ["soft", "hard"]:
        assert "would replace the original" in run("in", link, "--to", "f16", exit_code=2).stderr
    assert read("in") == original


def test_a_refusal_leaves_no_file_behind():
    write("in", header(F32, 2) + bytes(7))
    names = sorted(os.listdir())
    assert "past the end" in run("in", "new", "--to", "f16", exit_code=1).stderr
    assert sorted(os.listdir()) == names


def test_nothing_is_saved_whatever_becomes_of_the_report():
    write_input(1e9)
    names = sorted(os.listdir())
    reader, closed_pipe = os.pipe()
    os.close(reader)
    for stdout in [subprocess.DEVNULL, closed_pipe]:
        command = [os.environ["PROGRAM"], "in", "new", "--to", "f16", "--limit", "overflowed=0"]
        done = subprocess.run(command, stdout=stdout, stderr=subprocess.PIPE, text=True)
        assert done.returncode == 4 and "nothing was saved" in done.stderr, done
        assert "copy was saved" not in done.stderr and sorted(os.listdir()) == names
    os.close(closed_pipe)


def test_a_pipe_is_refused():
    write_input()
    os.mkfifo("pipe")
    names = sorted(os.listdir())
    message = "tensorconv: pipe: it's a pipe, a socket or a device that can't be used here\n"
    assert run("pipe", "new", "--to", "f16", exit_code=2).stderr == message
    assert run("in", "pipe", "--to", "f16", exit_code=2).stderr == message
    assert sorted(os.listdir()) == names and stat.S_ISFIFO(os.stat("pipe").st_mode)


def test_each_kind_of_path_that_is_no_file_is_named():
    write_input()
    os.mkdir("folder")
    for path, kind in [("folder", "a folder"), ("folder/", "a folder"), ("/dev/zero", "a device")]:
        for paths in [(path, "new"), ("in", path)]:
            assert kind in run(*paths, "--to", "f16", exit_code=2).stderr, paths
    assert os.listdir("folder") == [] and not os.path.exists("new")


def test_a_report_never_replaces_a_checkpoint():
    original = write_input(0.1)
    os.mkdir("links")
    os.symlink("../in", "links/soft")
    os.link("in", "links/hard")
    os.symlink("../new", "links/dangling")
    for output, report, replaced in [
        ("new", "links/soft", "the original"),
        ("new", "links/hard", "the original"),
        ("new", os.path.abspath("new"), "the copy"),
        ("new", "links/dangling", "the copy"),
        ("links/dangling", "new", "the copy"),
    ]:
        done = run("in", output, "--to", "f16", "--report", report, exit_code=2)
        assert f"{report}: it would replace {replaced}" in done.stderr, done
    assert read("in") == original and not os.path.exists("new")


def test_a_report_that_cannot_be_created_stops_the_run():
    write_input()
    os.mkdir("reports")
    os.mkfifo("reports/pipe")
    os.symlink("loop", "reports/loop")
    names = sorted(os.listdir())
    for report in [
        "missing/cost", "missing/", "in/cost", "reports", "reports/", "reports/pipe", "reports/loop",
        "/dev/zero", "/dev/stdout", "x" * 256,
    ]:
        done = run("in", "new", "--to", "f16", "--report", report, exit_code=2)
        assert report in done.stderr and done.stdout == "", done
    assert sorted(os.listdir()) == names


def test_a_report_is_saved_through_a_link():
    write_input()
    os.mkdir("published")
    os.symlink("published/cost", "latest")
    for to in ["f16", "bf16"]:
        stdout = run("in", "out", "--to", to, "--report", "latest").stdout
        assert read("published/cost") == stdout.encode() and os.path.islink("latest")


def test_a_long_report_is_saved_before_anyone_reads_it():
    entries = header(F32, 0)[16:] * 20_000  # Their rows are far more than a pipe holds.
    write("in", b"TENSORS1" + struct.pack("<Q", len(entries)) + entries)
    command = [os.environ["PROGRAM"], "in", "out", "--to", "f16", "--report", "long.txt"]
    with subprocess.Popen(command, stdout=subprocess.PIPE) as process:
        first = process.stdout.read(1)
        assert read("long.txt") == first + process.stdout.read()
    assert process.returncode == 0


def test_a_signal_leaves_no_file_behind():
    for number in [signal.SIGINT, signal.SIGTERM, signal.SIGHUP]:
        assert interrupt_a_long_run(number) == set(), number
        assert interrupt_a_long_run(number, "--limit", "error=1%") == set(), number
        assert interrupt_a_long_run(number, "--report", "cost") == set(), number


def test_the_next_run_removes_what_a_kill_left():
    write_input()
    assert all(name.startswith(".") for name in interrupt_a_long_run(signal.SIGKILL))
    run("in", "new", "--to", "f16")
    assert sorted(os.listdir()) == ["in", "new", "zeros"]


def test_a_leftover_is_refused_by_any_route():
    original = write_input()
    (leftover,) = interrupt_a_long_run(signal.SIGKILL)
    write(leftover, original)
    os.mkdir("routes")
    os.symlink(f"../{leftover}", "routes/link")
    os.symlink("link", "routes/chain")
    os.symlink(leftover, "routes/dangling")
    for path in [leftover, os.path.abspath(leftover), "routes/link", "routes/chain", "routes/dangling"]:
        for paths in [(path, "new"), ("in", path), ("in", "new", "--report", path)]:
            stderr = run(*paths, "--to", "f16", exit_code=2).stderr
            assert path in stderr and "rename" in stderr, (paths, stderr)
    for path, exit_code in [(leftover, 2), ("in", 0)]:
        for stream in ["/dev/stdin", "/dev/fd/0"]:
            with open(path, "rb") as file:
                done = run(stream, "out", "--to", "f16", exit_code=exit_code, stdin=file)
            assert ("rename" in done.stderr) == (path == leftover), done
    assert read(leftover) == original and not os.path.exists("new")


def test_a_write_is_not_hidden_by_a_change_of_name():
    os.mkdir("mixed")
    for change_name in [lambda: os.link("zeros", "backup"), lambda: os.remove("zeros")]:
        with stopped_run(1 << 26, "mixed/out", "--report", "mixed/cost") as process:
            earlier = os.stat("zeros")
            with open("zeros", "r+b") as file:
                for at in [len(header(F32, 0)), earlier.st_size - 4]:
                    os.pwrite(file.fileno(), struct.pack("<f", 2), at)
            os.utime("zeros", ns=(earlier.st_atime_ns, earlier.st_mtime_ns))
            change_name()
        assert process.returncode == 2 and "has changed" in process.stderr.read()
        assert os.listdir("mixed") == []


def test_a_report_stays_with_its_folder():
    for report, diversion, folder, exit_code in [
        ("current/cost", "ln -sfn v2 current", "v1", 0),
        ("to-cost", "ln -sf v2/cost to-cost", "v1", 0),
        ("v1/cost", "mv v1 old && cp -r v2 v1", "old", 0),
        ("v3/cost", "rmdir v3 && cp -r v2 v3", None, 3),
    ]:
        shell("rm -rf v1 v2 v3 old && mkdir v1 v2 v3 && echo earlier | tee v1/cost > v2/cost")
        shell("ln -sfn v1 current && ln -sf v1/cost to-cost")
        with stopped_run(1 << 26, "current/out", "--report", report) as process:
            shell(diversion)
        assert process.returncode == exit_code, (report, process.stderr.read())
        assert os.listdir(os.path.dirname(os.path.realpath(report))) == ["cost"], report
        assert read(report) == read("v2/cost") == b"earlier\n", report
        if folder:
            assert sorted(os.listdir(folder)) == ["cost", "out"], report
            assert read(f"{folder}/cost").startswith(b"tensor"), report


def test_a_colleagues_report_stops_the_run():
    skip_unless_root()
    write_input()
    share("team", 0o3775, COLLEAGUE, "cost", COLLEAGUE)
    done = run("in", "team/out", "--to", "f16", "--report", "team/cost", exit_code=2, first=give_up_privileges)
    assert done.stderr == "tensorconv: the report can't be saved: team/cost: access is denied\n"
    assert done.stdout == "" and os.listdir("team") == ["cost"] and read("team/cost") == b"earlier"


def test_a_file_is_refused_early_exactly_if_the_system_would_not_replace_it():
    skip_unless_root()
    write_input()
    write("damaged", b"")  # A run that got as far as converting this would exit with 1.
    os.symlink("shared/file", "to-shared")
    owners = [ME, COLLEAGUE]
    for case in itertools.product(
        [0o2775, 0o3775, 0o1770, 0o3330], owners, owners, [None, give_up_privileges],
        ["shared/file", "to-shared"], [[], ["out", "--report"]],
    ):
        mode, folder_owner, file_owner, first, path, before = case
        share("shared", mode, folder_owner, "file", file_owner)
        rename = ["sh", "-c", "echo > shared/new && mv -f shared/new shared/file"]
        may_replace = subprocess.run(rename, preexec_fn=first, capture_output=True).returncode == 0
        shutil.rmtree("shared")

        share("shared", mode, folder_owner, "file", file_owner)
        source, exit_code = ("in", 0) if may_replace else ("damaged", 2)
        done = run(source, *before, path, "--to", "f16", exit_code=exit_code, first=first)
        assert (read("shared/file") != b"earlier") == may_replace, case
        assert may_replace or "shared/file: access is denied" in done.stderr, (case, done)
        assert os.listdir("shared") == ["file"], case
        shutil.rmtree("shared")


def test_a_large_tensor():
    count = int(os.environ.get("LARGE_COUNT", 100_000_001))  # slow/huge.sh sets this.
    # The file is sparse, so it takes no room. Only its last element isn't zero.
    with open("large", "wb") as file:
        file.write(header(BF16, count))
        file.seek(2 * (count - 1), os.SEEK_CUR)
        file.write(struct.pack("<H", 0x7F00))
    assert convert("large", "/dev/null", "f16") == [count, count - 1, 0, 1, 0, 0, math.inf]
    limits = ["--limit", "error=100%", "--limit", "overflowed=1"]
    size = os.path.getsize("large")
    assert run("large", "/dev/null", "--to", "f16,f32", *limits).stdout.splitlines()[3:] == [
        "w: f16 is over error=100%",
        f"size: {size} bytes before, {size + 2 * count} after",
    ]


if __name__ == "__main__":
    runner.run_tests(__file__)
