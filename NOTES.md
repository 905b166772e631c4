# Notes

## Open questions
None.

## Rules that must always hold
1. Every element is counted in exactly one of the five categories, so a tensor's counts add up to its element count.
2. The report hides no damage: every overflow, new subnormal and flush to zero is counted, and no element moved by more than the largest error.
3. Narrowing gives the nearest value, and a tie goes to the even one.
4. Widening and then narrowing gives back the original bits of every value that isn't a NaN.
5. A header is refused if a tensor's shape and type disagree with its byte length, or if two tensors overlap.
6. Converting in pairs gives the same bytes and the same report as converting one element at a time.
7. No run changes or removes my original, whatever it's called, and I never get half a copy.
8. Every tensor is in the copy, whole, where the copy's header says.
9. No saved copy has a tensor that's over a limit I gave.
10. A tensor never gets a later type in its list when an earlier one meets the limits.
11. The copy and the table are exactly what I'd get by naming the chosen types myself, with no limits.
12. A saved report is the whole report of that run, byte for byte. I never get part of one.
13. A run that saves no copy leaves an earlier report as it was.
14. If the input's size, modification time or status change time moves during a run, nothing is saved.
15. A report is only ever saved in the folder that its path led to when the run began.

## Other rules
Checkpoints and the report:
- A shape with no dimensions has one element. An empty tensor overlaps nothing, but its offset can't be past the end of the data.
- The input's tensors may be in any order, unaligned, with gaps between them or bytes after them. Its size in the report includes those bytes. The copy's size is given even if it went to `/dev/null`.
- Names may be empty or repeated. The report shows a control character in one as U+FFFD. A name of over 200 bytes is shown whole, but its line isn't aligned with the others.
- In a tensor that changes type, each NaN becomes the new type's standard quiet NaN, and loses its sign and payload.
- Rule 2 is about the `f32` that the printed error identifies. Read as a decimal or a double, it can be a hair below the true error, as 9223372000000000000 is below 2^63.

Limits:
- An AMOUNT has no sign, and has digits on both sides of any point, so `+1`, `.5` and `5.` are refused. Only an error that isn't a percentage may have an exponent. One that's too small for an `f32` is 0, and `Infinity` is refused.
- A limit that's given twice gets two lines in the report.
- A list of several types needs a `--limit` even if it applies to no tensor. `f32,keep` repeats no word, even for an `f32` tensor.

Files:
- The input has to be a regular file. The output and the `--report` file may be `/dev/null`, even both at once, but no other device, and no pipe. If the `--report` file is a symbolic link, the file that it leads to is replaced. A link to the input is refused as either, and so is a `--report` file that's a link to the output.
- A report that's redirected to the input or the output isn't refused. With `> OUTPUT` the copy replaces the report, and with `>> INPUT` the report is added to the original. Both exit with 0.
- Root is refused a colleague's file in a sticky folder too, if it has given up the right to replace it, as in some containers.
- An unfinished save's kind of name is refused whichever output it's for, in upper or lower case, and even if no file has it. An input that's a hard link to a leftover isn't refused, and isn't lost. But a run that clears that leftover away fails by rule 14, and the next one works.

When a run goes wrong:
- An input that changes (exit code 2) comes before a refused checkpoint (1). Both, and an output or a `--report` file that can't be created (2), come before "nothing fits" (4), and print no report. A bad output beside a good `--report` file gets the message that it would get alone.
- For rule 14, a run lasts until the copy is on the disk and about to take its name, and a later change stops nothing. The input isn't read again just to be sure. But if a tensor costs something other than it did in its trial, the input has changed, whatever its times say.
- The copy is saved first, then the report, and then the report is printed. A Ctrl-C that's too late to stop the copy doesn't stop the report from being saved, if that takes under 5 seconds.
- The report isn't saved, and the exit code is 3, if a symbolic link takes its name during the run, or if it only turns out to be a checkpoint once the copy is saved, as with `out` and `OUT` on a disk that ignores case.
- If the disk fails just as a saved file's folder is synced, the new file is in place, but doesn't count as saved. For the copy, the exit code is 2 and the report's file stays as it was. For the report, it's 3.
