# Reviews

## 2027-01-07, after `--report` was added
One narrow bug was found. No conversion, count, chosen type or saved report was wrong for an input that stayed as it was.

### Bug: a write to the input goes unnoticed if the input also gains or loses a name
**Input.** `in` has one `f32` tensor named `w`, of 2^28 zeros. While it's being converted, its first and last elements become 2.0, its modification time is put back, and it gets a hard link:

    touch -r in stamp
    tensorconv in out --to f16 --report cost & sleep 0.2
    for at in 58 1073741878; do printf '\0\0\0\100' | dd of=in bs=1 seek=$at conv=notrunc; done
    touch -r stamp in
    ln in backup
    wait $!

**The right answer** is exit code 2, with nothing saved. NOTES.md says that a run fails if its input changes, except for a write that moves none of the file's times, and this one moves the status change time. Without the `ln`, the run does exit with 2.

**The program** exited with 0 and no warning, and replaced `out` and `cost`. The copy's first element was the old 0 and its last was the new 2.0, so it matches neither version of the input. That happened in 3 runs of 3, and also with `rm in` in place of the `ln`. It takes both a writer that puts the time back and a link or removal during the same run, so it should be rare.

### For the owner to decide
NOTES.md names each of these gaps. All were seen, and each could get a report published with weights that it doesn't describe.
1. **Should two runs that name the same copy and report take turns?** With `--to f16` and `--to f32` started together on the sample, 129 of 400 pairs left one run's copy beside the other's report. Both exited with 0 and gave no warning.
2. **Should an earlier report stay once its copy has been replaced?** Nothing in it shows that it's out of date. It stayed beside the new copy after a kill between the two saves, and after one Ctrl-C while a sync was held up for 7 seconds. If that was the sync of the copy's folder, no message said that the copy had been replaced.
3. **Should a failed sync of the copy's folder say that the copy is in place?** It gives exit code 2 and "out: the system reported an error". So does a failed sync of the data, which leaves the earlier copy. A user can't tell which copy they have, and the report is neither saved nor printed.

A write through a memory mapping still gives a mixed copy with exit code 0, and `>> INPUT` still adds the report to the original. The owner has already accepted both.

### Smaller things, not counted as bugs
- If FILE is a symbolic link to a place that can't be written, the message may name only that place, and not FILE. A link to `/dev/null` is refused, though `/dev/null` itself is accepted.
- `tensorconv in in/out --to f16 --report cost` says "the report can't be saved", when it's the output's path that's wrong.
- 2,000 `--set` rules on 100,000 tensors took 21 seconds, against 0.4 with none.

### What was tried
- 6,000 random checkpoints with patterns, lists and limits, against a separate model in exact fractions. It compared the copy, the rows, the lines after them, the saved report and the exit code. Also every 16-bit element, and 140,001 `f32`s with many ties and edges, into each type.
- 3,000 damaged or shortened files, 29 odd limits, odd names, a million tensors (under 6 seconds and 1.1 GB), and a tensor of 2^32 + 1 elements.
- About 100 arrangements of paths and streams: links, chains of links, `..`, devices, pipes, names that aren't UTF-8, and closed, full or redirected outputs.
- During a run: writing, shortening, renaming, replacing and removing the input, removing the report's folder, and turning FILE into a pipe or a link to either checkpoint.
- Five signals, and 1,500 runs with Ctrl-C at a random moment, each of which left both new files or neither. With strace, a failure in each write, sync and rename of the two saves, and a delay in each sync and rename.

Not tried: a power cut, a disk that ignores case, and file permissions, since the review ran as root.

## 2027-01-07, a second review, of what the first left out
Three narrow bugs were found, which are given worst first. The program is the one reviewed above, so that review's bug and questions still stand. Again, no conversion, count or chosen type was wrong for an input that stayed as it was.

### Bug 1: a write that's already under way when the run starts goes unnoticed
**Input.** `in` has one `f32` tensor named `w`, of 2^28 ones. `new` has 2^28 twos and no header. One ordinary write puts the new weights in place, and the run starts just after it has begun. `new` isn't cached, so the write takes about a second:

    import mmap, os, subprocess, threading, time
    os.sync()
    source, target = os.open("new", os.O_RDONLY), os.open("in", os.O_WRONLY)
    os.posix_fadvise(source, 0, 0, os.POSIX_FADV_DONTNEED)
    weights = mmap.mmap(source, 0, prot=mmap.PROT_READ)
    threading.Thread(target=os.pwrite, args=(target, weights, 58)).start()
    time.sleep(0.02)
    print(subprocess.run(["tensorconv", "in", "out", "--to", "f16"]).returncode)

**The right answer** is exit code 2, with nothing saved. NOTES.md says that a run fails if its input changes while it's being read, and its one exception is a write through a memory mapping. Here only the source is mapped. The input gets a plain write, and nobody puts its times back. README.md's wider exception, for a write that moves none of the times, doesn't warn of this either, since this write does move them, as it begins.

**The program** exited with 0 and no warning in 3 runs of 3, and saved a copy with some ones and some twos. That also happened in 3 of 3 with a write straight from memory, when the header listed two tensors in the opposite order to their data. It didn't when the writer stayed ahead of the reader, as it did with one tensor and a write from memory, or with a `--limit`.

### Bug 2: a colleague's report in a shared folder passes the check, and then can't be saved
**Input.** `team` is a sticky folder that the user's group may write (mode 3775). It and `team/cost` (mode 664) belong to someone else.

    tensorconv in team/out --to f16 --report team/cost

**The right answer** is exit code 2 before anything is converted, with nothing saved. TICKET.md asks for that if FILE can't be created, and this one can't be replaced from the start. A read-only FILE or folder does get that answer.

**The program** converted everything, saved `team/out`, printed the report and exited with 3, saying "team/cost: access is denied". So the new copy lies beside the earlier report. That happened in 3 runs of 3, and also with modes 1777 and 666. If it's the output that belongs to the colleague, the exit code is 2, but that too comes only after the whole conversion.

### Bug 3: the input is deleted if it's the hidden file that a killed run left
**Input.** A kill during the last sync leaves a whole copy as a hidden file. The user tries to rescue it, with the same output:

    strace -f -o /dev/null -e inject=fsync:signal=KILL tensorconv in out --to f16
    tensorconv .out.*.saving~ out --to bf16 --limit rounded=0

**The right answer** leaves that input alone, or refuses the run. NOTES.md does say that the next run removes such a file, but here it's the original, which rule 7 says is never changed.

**The program** deleted it, said "nothing was saved" and exited with 4, so neither it nor `out` was left. Without the limit it saved `out` and deleted its input, with exit code 0 and no warning, in 3 runs of 3. The harm is small while the first `in` still exists.

### For the owner to decide
1. **Should a run fail if its folder is switched under it?** README.md doesn't promise that a report describes the copy beside it, but this needs no crash and no second run. `latest` is a link to `v1`, and `ln -sfn v2 latest` comes during `tensorconv in latest/out --to f16 --report latest/cost`. The copy went to `v1`, and its report replaced `v2/cost`, beside other weights. The exit code was 0, with no warning, in 3 runs of 3. `mv pub old; mkdir pub` parts the two files as well.
2. **Should a `chmod` of the output during a run last?** An earlier output that was changed from 644 to 600 during the run was replaced by a copy with mode 644, in 3 runs of 3. So weights that were just made private can be read again.

### Smaller things, not counted as bugs
- Ctrl-C isn't noticed while 2,000 `--set` rules are matched against 100,000 tensors. The run ended 5 seconds later and left an empty hidden file. Both earlier files were unchanged.
- A second `--to` or `--report` silently replaces the first, though of two `--set`s the first wins.

### What was tried
- All 2^32 `f32`s into `f16` and `bf16`, against the processor's own conversion and a separate one in C. Every element, count and largest error agreed. So did a run under valgrind, which has no AVX-512, with a normal one.
- 3,908 patterns against 788 names, with characters of 1 to 4 bytes, compared with regular expressions. 1,020 printed errors, over every exponent, pasted back as limits: each was met, and the `f32` below it wasn't.
- 27 arrangements of permissions, owners, umasks and hard links. These and bug 2 ran as root without its rights to override permissions, and not as a second user.
- Inputs that are only partly cached, failing reads, limits on file size and open files, `nohup`'s ignored signals, a run that's stopped and continued, and a terminal that stalls or hangs up.
- 16 runs at once in one folder, with long names that begin alike. Removing the output's folder or the hidden file during a run. 35 orders and spellings of options and paths.
- Ctrl-C at six points in runs on a million tensors, each of which left both new files or neither. A shape of 5 million dimensions and a name of 50 MB each took under a second.

Not tried: a power cut, a network disk, and a disk that ignores case.
