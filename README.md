# tensorconv
Copies a checkpoint with its tensors in single precision (`f32`), half float (`f16`) or bfloat16 (`bf16`), and reports what that cost.

    stet build -o tmp/tensorconv
    python3 examples/make_sample.py > tmp/model.ckpt
    tmp/tensorconv tmp/model.ckpt tmp/small.ckpt --to f16

That prints:

    tensor         from  to   elements  exact  rounded  overflowed  subnormal  flushed   largest error
    layer0.weight  f32   f16         6      3        1           0          1        1  0.000024415553
    layer0.norm    f32   f16         2      1        1           0          0        0  0.000100016594
    head.scale     f32   f16         1      0        0           1          0        0        Infinity
    total          -     -           9      4        2           1          1        1        Infinity

`--set PATTERN=TYPE` chooses a type by name. A pattern has to match the whole name, where `*` is any text, `?` is one character and a backslash makes the next character literal. The first `--set` that matches wins. Other tensors get the `--to` type, or keep their own if there's none. The type `keep` is the tensor's own, copied bit for bit.

    tmp/tensorconv tmp/model.ckpt tmp/small.ckpt --to f16 --set '*.norm=f32' --set 'head.*=bf16'

For the report alone, write to `/dev/null`. The exit code is 0 if the copy was saved, 1 if the checkpoint was refused, 2 for a wrong command line or a file that can't be read or written, 3 if the copy was saved but the report couldn't be printed or couldn't be saved, and 4 if nothing was saved because of a limit.

The data is streamed, so a large tensor takes no more memory than a small one. On one core, 4 GiB of `f32` became `f16` in 2.5 seconds, in a test with the input already cached.

## Your files
If the input's size, modification time or status change time moves during a run, for whatever reason, the input has changed. Nothing is saved, and the exit code is 2. So linking, renaming, removing or replacing the input fails the run. That rule can miss a write through a memory mapping, or one that was already under way when the run began.

The copy and the report are each written under a hidden name, such as `.out.19f79b1921bbcfff.saving~`, and then renamed. A killed run may leave that file, and the next run with that output removes it. So if INPUT, OUTPUT or FILE has that kind of name, or is a symbolic link to one, the run exits with 2 before it touches any file. To rescue a leftover, rename it first.

A new copy keeps the permissions that the earlier output had when the run began, so a `chmod` of the output during a run is undone.

In a sticky folder, such as a team's with mode 3775, only a file's owner, the folder's owner or root may replace it. Anyone else who names it as OUTPUT or FILE gets exit code 2 before anything is converted.

## Saving the report
`--report FILE` saves the report as well as printing it. FILE gets exactly the bytes that are printed, without warnings or other messages, and replaces any earlier one whole.

    tmp/tensorconv tmp/model.ckpt tmp/small.ckpt --to f16 --report tmp/cost.txt

FILE is saved whenever the copy is, even to `/dev/null`. If no copy is saved, because the checkpoint is refused, nothing fits, the input changes or you press Ctrl-C, FILE stays as it was.

FILE is saved in the folder that it led to when the run began, as the copy is, even if that folder is moved or a link to it is switched. If it can no longer be saved there, it's lost.

If FILE can't be created or replaced, or is the input or the output, the run exits with 2 before it converts anything. If the copy was saved but the report then can't be printed, or can't be saved, the other is still done. A message says which was lost, and the exit code is 3.

## Limits and fallbacks
`--limit WHAT=AMOUNT` says what cost you accept, and may be repeated. Every limit applies to each tensor separately, and a cost that equals the amount isn't over it.

| WHAT | AMOUNT | Or a percentage of |
|-|-|-|
| `rounded`, `overflowed`, `subnormal` or `flushed` | a count, of up to 18 digits | the tensor's elements |
| `error` | a largest error, such as `0.001` or `2.5e-8`, which is read as the nearest `f32` | the largest finite magnitude among the tensor's original elements, or 0 if there's none |

A percentage is from 0 to 100, has at most six decimal places, and is compared exactly. An overflow is over every error limit.

With a limit, the type of `--to` or `--set` may be a list of different types. A tensor gets the first one that's over no limit.

    tmp/tensorconv tmp/model.ckpt tmp/small.ckpt --to f16,bf16,keep --limit overflowed=0 --limit flushed=1%

The table shows the types that were chosen. After it come each limit that a tried type was over, and the sizes of the input and the copy:

    layer0.weight: f16 is over flushed=1%
    head.scale: f16 is over overflowed=0
    size: 209 bytes before, 191 after

If a tensor is over a limit in every type of its list, nothing is saved, and the exit code is 4 even if the report can't be printed. The report still covers every tensor, shows that one in its last type, and has no sizes.

Trying a type other than its own reads a tensor once more, so a run with limits takes about twice as long if the first type fits.

## The categories
| An element is | If |
|-|-|
| overflowed | it was finite, and is now infinite |
| flushed | it wasn't zero, and now is |
| subnormal | it was normal in its old type and is subnormal in its new one, even if its value is unchanged |
| exact | otherwise, its value is unchanged, or it was a NaN and still is |
| rounded | it's none of those |

The largest error is the greatest distance between an element's old and new values. It's printed with just enough digits to be read back as an `f32`.

## The format
Numbers are unsigned, 8 bytes long and little-endian, except where it says otherwise. A file has:
1. The 8 bytes `TENSORS1`.
2. The size in bytes of all the entries.
3. An entry for each tensor: the size of its name, the name in UTF-8, one byte for its type (1 is `f32`, 2 is `f16` and 3 is `bf16`), its number of dimensions, each dimension, its offset from the start of the data, and its byte length.
4. The data, in which each element is little-endian.

## What's proved
For every element:
- A finite one is converted to the nearest value of its new type, with ties going to even and overflow as in IEEE 754. It keeps its sign. Infinities stay infinite, and NaNs stay NaNs.
- Widening an `f16` or a `bf16` to `f32` and narrowing it again gives back its bits, unless it's a NaN.

For every checkpoint that's converted, however long its tensors are, if the input doesn't change meanwhile:
- The bytes written are a checkpoint in the format above, whose header would be accepted. It has the original's tensors in the same order, with their names and shapes and the types that were chosen, and no bytes between or after them.
- Each tensor is whole, and is where the copy's header says. Every element is the conversion of the original's, or has the same bits if the tensor keeps its type.
- Every element is counted once, in its category above, so a tensor's five counts add up to its element count.
- A tensor's largest error is the largest of its elements' errors, as subtracted in `f32`. An infinity or a NaN that was there already adds nothing.
- The totals are the sums of the tensors' counts, and the largest of their errors.
- The fast conversion, in pairs, gives the same bytes, counts and largest error as converting one element at a time.

With limits, if the input doesn't change meanwhile:
- No tensor in a saved copy is over a limit. That's checked on every run, of the data as it's written too.
- A tensor's types are tried in order, and it gets the first that's over no limit. The counts, largest error and largest magnitude that decide this are the true ones.
- Nothing is saved if a tensor is over a limit in every type of its list, and otherwise the limits don't stop the copy. Every tensor has a true row either way.
- The copy and its rows meet all of the above for the chosen types, as they would with no limits.
- The two sizes are the input's and the copy's.
- An infinite error, as from an overflow, is over every error limit. A count's limit of 0 or 0% lets no such element through.

Those proofs rely on the program's own comparison of a cost with a limit. Apart from the last point, it's only tested that the comparison is right.

With `--report`:
- FILE is only replaced after the copy has been saved, and after a check has found that FILE isn't the input.
- It's only saved in the folder that was opened when FILE was checked, before anything was converted. That this is the folder that FILE led to is only tested.
- The text that's saved is the text that's printed, and it's made from this run's results.
- Nothing is converted until FILE has been checked. That the check catches a bad FILE is only tested.
- Once the copy is saved, the program tries both to save the report and to print it, unless a signal ends the run. The exit code is 3 if either fails, and otherwise 0.

It isn't promised that FILE always describes the copy beside it, since they're saved one after the other. A kill, a power cut, a failing disk, or Ctrl-C on a very slow disk can leave the new copy with the earlier report. Two runs that write the same two files at once can leave one's copy with the other's report, and both exit with 0.

For every input:
- It's refused exactly if its header isn't in the format above, a tensor's shape and type disagree with its byte length, a tensor runs past the end of the data, or two tensors share a byte. This supposes that it doesn't change, and that no read or write fails.
- No bytes can crash the decoding of the header or that check, short of running out of memory.
- Apart from the report, its file and the messages, only the copy is written, and not until a check has found that it isn't the input.
- No save is begun until the input's and the output's names have passed the check for an unfinished save's. That the check knows every such name is only tested.
- A copy is only saved if a check, made after the input was last read and the copy was synced, finds the input's size and times as they were before anything was written. The comparison itself is only tested.

The proofs start from the types and limits that the converter is given, and end with the copy's bytes and the report's numbers. Reading the command line, laying out the report and getting both files onto the disk whole are only tested. The proofs say nothing about a run that panics, and they assume that the library's claims are true.

For a programmer: the proofs about the copy and about what's refused are of `write_copy`, and src/faithful.stet has what they say. They only see bytes that go through `Written.write`, as all do now.

## What's only tested
- That subtracting in `f32` gives the exact error. It's tried for every 16-bit element, and for a sample of `f32`s.
- Which NaN a NaN becomes.
- That every `--limit` is read correctly and passed to the converter, and that a cost is compared with it exactly.
- That the copy and the table are byte for byte those from naming the chosen types.
- That no saved tensor is over a limit even if the input changes without moving its times.
- Which list of types the options and patterns choose for a tensor, the report's text, the messages, and the exit codes other than those above.
- That converting the data doesn't panic. It does if the copy's data would be over 64 PiB.
- That a damaged header is refused without loading the weights behind it.
- That the run fails and saves nothing if the input changes. That's checked on every run, by the rule under "Your files". A write that the rule misses is only noticed if it changes what a tensor costs after its trial.
- That a colleague's file in a sticky folder is refused early. The script's tests of that need root, which gives up its rights for them, and aren't run as a second user.
- That a bad output gets the same message with `--report` as without it.
- That a kill, a power cut or a failing disk leaves the earlier output or the whole new one, and that an unfinished copy is removed.
- That a pipe, a folder or a link to the input is refused as the output.
- That a kill, a power cut or a failing disk leaves the earlier report or the whole new one, and that one Ctrl-C leaves both the new copy and the new report, or neither, if the disk finishes within 5 seconds.
- That a FILE that can't be created, or is the input or the output under any name, is found before anything is converted, and that the report never replaces the copy.

The tests compare whole files with a slow model, and half floats with Python's. Tensors are converted in runs of 65,536 elements, so they try several runs for each pair of types. slow/huge.sh tries a tensor of over 2^32 elements.
