# tensorconv
tensorconv makes a smaller copy of a model's checkpoint, and tells you what that cost before you publish it. It converts tensors between single precision (`f32`), half float (`f16`) and bfloat16 (`bf16`). For each tensor, it reports how many elements were changed, in what way, and by how much at most.

It reads and writes [a checkpoint format of its own](#the-file-format). The data is streamed, so a large tensor takes no more memory than a small one. On one core, 4 GiB of `f32` became `f16` in 2.5 seconds, in a test with the input already cached.

## Converting a checkpoint
Run these commands in the project's folder. They build the program, make a sample checkpoint, and copy it in half floats.

    stet build -o tmp/tensorconv
    python3 examples/make_sample.py > tmp/model.ckpt
    tmp/tensorconv tmp/model.ckpt tmp/small.ckpt --to f16

The last one saves the copy as tmp/small.ckpt, and prints this report:

    tensor         from  to   elements  exact  rounded  overflowed  subnormal  flushed   largest error
    layer0.weight  f32   f16         6      3        1           0          1        1  0.000024415553
    layer0.norm    f32   f16         2      1        1           0          0        0  0.000100016594
    head.scale     f32   f16         1      0        0           1          0        0        Infinity
    total          -     -           9      4        2           1          1        1        Infinity

The original is never changed, and an existing output is replaced. If you only want the report, give `/dev/null` as the output. To export your own weights, adapt examples/make_sample.py.

## Reading the report
Each element becomes the nearest value of its new type, and is counted in exactly one of five columns.

| An element is | If |
|-|-|
| overflowed | it was finite, and is now infinite |
| flushed | it wasn't zero, and now is |
| subnormal | it was normal in its old type and is subnormal in its new one, even if its value is unchanged |
| exact | it's none of the above, and its value is unchanged, or it was a NaN and still is |
| rounded | it's none of the other four |

The largest error is the greatest distance between an element's old and new values, so it's `Infinity` if anything overflowed. An infinity or a NaN that was there already adds nothing. It's printed with just enough digits to be read back as an `f32`.

## Choosing a type for each tensor
`--set PATTERN=TYPE` chooses the type of the tensors whose names match, and may be repeated.

    tmp/tensorconv tmp/model.ckpt tmp/small.ckpt --to f16 --set '*.norm=f32' --set 'head.*=bf16'

A pattern has to match the whole name. In it, `*` is any text, `?` is one character, and a backslash makes the next character literal. The first `--set` that matches wins. One that applies to no tensor only gets a warning, so the same command can serve every shard of a model.

The other tensors get the `--to` type, or keep their own if there's none. You can also ask for a tensor's own type with the word `keep`. A tensor that keeps its type is copied bit for bit, and counts as all exact.

## Limiting the cost
`--limit WHAT=AMOUNT` says what cost you accept, and may be repeated. Every limit applies to each tensor separately, and a cost that equals the amount isn't over it.

| WHAT | AMOUNT | Or a percentage of |
|-|-|-|
| `rounded`, `overflowed`, `subnormal` or `flushed` | a count, of up to 18 digits | the tensor's elements |
| `error` | a largest error, such as `0.001` or `2.5e-8`, which is read as the nearest `f32` | the largest finite magnitude among the tensor's original elements, or 0 if there's none |

A percentage is from 0 to 100, has at most six decimal places, and is compared exactly. An overflow is over every error limit.

With a limit, the type of `--to` or `--set` may be a list of different types. A tensor gets the first one that's over no limit.

    tmp/tensorconv tmp/model.ckpt tmp/small.ckpt --to f16,bf16,keep --limit overflowed=0 --limit flushed=1%

The table shows the types that were chosen. After it come each limit that a tried type was over, and the sizes of the input and the copy:

    layer0.weight: f16 is over flushed=1%
    head.scale: f16 is over overflowed=0
    size: 209 bytes before, 191 after

If a tensor is over a limit in every type of its list, nothing is saved. The report still covers every tensor, shows that one in its last type, and has no sizes.

Trying a type other than its own reads a tensor once more, so a run with limits takes about twice as long if the first type fits.

## Saving the report
`--report FILE` saves the report as well as printing it. FILE gets exactly the bytes that are printed, without warnings or other messages, and replaces any earlier one whole.

    tmp/tensorconv tmp/model.ckpt tmp/small.ckpt --to f16 --report tmp/cost.txt

FILE is saved whenever the copy is, even if the output is `/dev/null`. If no copy is saved, FILE stays as it was. If FILE can't be created or replaced, or is the input or the output, the run stops before it converts anything.

FILE doesn't always describe the copy beside it, because the two are saved one after the other. A kill, a power cut, a failing disk, a second Ctrl-C, or one Ctrl-C on a very slow disk can leave the new copy with the earlier report. Two runs that write the same two files at once can leave one's copy with the other's report, and both exit with 0.

## Exit codes
| Code | Meaning |
|-|-|
| 0 | The copy was saved. |
| 1 | The checkpoint was refused, because it's damaged or isn't in the format. |
| 2 | The command line was wrong, a file couldn't or mustn't be read or written, or the input changed during the run. |
| 3 | The copy was saved, but the report couldn't be printed or couldn't be saved. A message says which, and the other is still done. |
| 4 | Nothing was saved, because a tensor is over a limit in every type of its list. This is the code even if the report can't be printed. |

## How your files are protected
**You never get half a file.** The copy and the report are each written under a hidden name, such as `.out.19f79b1921bbcfff.saving~`, and then renamed. Ctrl-C removes the unfinished file. A kill or a power cut may leave it, and the next run with that output removes it. So if INPUT, OUTPUT or FILE has that kind of name, or is a symbolic link to one, the run exits with 2 before it touches any file. To rescue a leftover, rename it first.

**Nothing is saved if the input changes.** It has changed if its size, modification time or status change time moves during the run, so linking, renaming, removing or replacing it counts too. That can miss a write through a memory mapping, or one that was already under way when the run began. The copy may then mix old and new weights, with exit code 0.

**Each file stays with its folder.** The folders of the copy and the report are opened before anything is converted, and each file is saved in its own even if that's then moved, or a link to it is switched. If the report can no longer be saved there, it's lost.

**A replaced output keeps its permissions,** as they were when the run began, so a `chmod` of it during the run is undone. A new output gets the usual permissions of a new file, even if the original is private.

**A colleague's file may be refused.** In a sticky folder, such as a team's with mode 3775, only a file's owner, the folder's owner or root may replace it. Anyone else who names it as OUTPUT or FILE gets exit code 2 before anything is converted.

NOTES.md has the rules for rarer cases.

## The file format
Numbers are unsigned, 8 bytes long and little-endian, except where it says otherwise. A file has:
1. The 8 bytes `TENSORS1`.
2. The size in bytes of all the entries.
3. An entry for each tensor: the size of its name, the name in UTF-8, one byte for its type (1 is `f32`, 2 is `f16` and 3 is `bf16`), its number of dimensions, each dimension, its offset from the start of the data, and its byte length.
4. The data, in which each element is little-endian.

The program panics if a copy's data would be over 64 PiB.

## What's proved
The proofs start from the types and limits that the converter is given, and end with the copy's bytes and the report's numbers. Those about a checkpoint's contents suppose that it doesn't change during the run. They say nothing about a run that panics, and they assume that the library's claims are true.

- **Each element** that's finite becomes the nearest value of its new type and keeps its sign, with ties going to even and overflow as in IEEE 754. Infinities stay infinite, and NaNs stay NaNs. Widening to `f32` and narrowing again gives back the bits of anything but a NaN.
- **The copy** is a valid checkpoint with the original's tensors, in order, with their names, shapes and chosen types, and no spare bytes. Each element is the conversion of the original's, or has the same bits if its tensor keeps its type.
- **The report** counts every element once, in the right column. Its largest errors, as subtracted in `f32`, its totals and its two sizes are right.
- **The fast conversion,** in pairs, gives the same results as converting one element at a time.
- **A checkpoint is refused** exactly if its header isn't in the format, a tensor's shape and type disagree with its byte length, a tensor runs past the end of the data, or two tensors share a byte. That supposes that no read or write fails. No header can crash this check, short of running out of memory.
- **With limits,** each tensor gets the first of its types whose true cost the program finds to be over no limit. The limits stop the copy exactly if a tensor has no such type, and the rows are true either way. That no saved tensor is over a limit is checked on every run, as it's written. An overflow is over every error limit, and a count's limit of 0 or 0% lets nothing through.
- **Your files** are checked in time. The copy and the report are the only files that are written, and each is only saved after a check has found that it isn't the input. No save begins until the input's and the output's names have been checked. The copy is only saved if a check, made after the last read and the copy's sync, finds that the input hasn't changed.
- **With `--report`,** FILE is checked before anything is converted. It's only saved after the copy, in the folder that was checked, with the text that's printed. Once the copy is saved, both the saving and the printing are tried, unless a signal ends the run. The exit code is 3 if either fails, and otherwise 0.

## What's only tested
- **The command line and the output** are tested, including which types the patterns choose, how limits are read, and the report's layout. So are the messages, and the exit codes other than those above.
- **Comparing a cost with a limit** is tested, and the proofs about limits rely on it. So is that the copy and the table are the same as if you'd named the chosen types. Tests also show that a change which moves none of the input's times can't put a saved tensor over a limit.
- **Subtracting in `f32`** is tested to give the exact error, for every 16-bit element and a sample of `f32`s. Tests also show which NaN a NaN becomes, that converting doesn't panic, and that a damaged header is refused without loading the weights behind it.
- **What the checks of your files catch** is tested: an input that changes, a leftover's name, a pipe, a folder, a link to a checkpoint, a switched folder, a FILE that can't be created, and a colleague's file. So is that the report never replaces the copy. The script's tests of a colleague's file need root, which gives up its rights for them, and aren't run as a second user.
- **Getting both files onto the disk** is tested on a simulated machine. A kill, a power cut or a failing disk leaves each file as it was or whole. One Ctrl-C leaves both new files or neither, if the disk finishes within 5 seconds.

## Working on the program
Run `stet prove --thorough` and `stet test --thorough --scripts` before you commit.

| In src/ | What it does |
|-|-|
| main.stet | It has the command line, the order of a run's steps, the messages and the exit codes. |
| safety.stet | It has the checks that protect the user's files, in the order that they're made. |
| copy_file.stet, report_file.stet | They save the two files. |
| checkpoint.stet | Its `write_copy` makes the copy's bytes. It reads the header by source.stet, tries types by trials.stet, and streams each tensor through converter.stet. |
| faithful.stet | It states what's proved of `write_copy`. Those proofs only see bytes that go through `Written.write`, as all do now. |
| scenes/ | These tests run the whole program on a simulated machine, with a file for each group of rules. They compare whole files with the slow model in model.tests, and try tensors of several runs of 65,536 elements. |

The scripts in test/ try the built program on a real disk, and compare its half floats with Python's. slow/huge.sh, which you run by hand, tries a tensor of over 2^32 elements.
