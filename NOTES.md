# Notes

## Open questions
None.

## Rules that must always hold
1. Every element is counted in exactly one of the five categories, so a tensor's counts add up to its element count.
2. The report hides no damage: every overflow, new subnormal and flush to zero is counted, and no element moved by more than the largest error.
3. Narrowing gives the nearest value, and a tie goes to the even one.
4. Widening and then narrowing gives back the original bits of every value that isn't a NaN.
5. A header is refused if a tensor's shape and type disagree with its byte length, or if two tensors overlap.
6. Converting in pairs gives the same bytes and the same report as converting one element at a time.
7. No run changes or removes my original, whatever it's called, and I never get half a copy.
8. Every tensor is in the copy, whole, where the copy's header says.
9. No saved copy has a tensor that's over a limit I gave.
10. A tensor never gets a later type in its list when an earlier one meets the limits.
11. The copy and the table are exactly what I'd get by naming the chosen types myself, with no limits.
12. A saved report is the whole report of that run, byte for byte. I never get part of one.
13. A run that saves no copy leaves an earlier report as it was.
14. If the input's size, modification time or status change time moves during a run, nothing is saved.
15. A report is only ever saved in the folder that its path led to when the run began.

## Other rules
- A value that's unchanged but newly subnormal, such as 2^-15 as a half float, counts as subnormal and adds nothing to the largest error. One that was subnormal already counts as exact, rounded or flushed.
- The largest error is absolute, so it's `Infinity` for a tensor in which anything overflowed.
- The largest error is printed with just enough digits to identify it as an `f32`, so 2^63 is 9223372000000000000. Rule 2 is about that `f32`. Read as a decimal or a double, it can be a hair below the true error.
- The input isn't read again just to be sure that it didn't change. So a write that rule 14 misses can give a copy with some old weights and some new ones, and exit code 0.
- A new copy gets the usual permissions of a new file, even if its original is private.
- A report that's redirected to the input or the output isn't refused. With `> OUTPUT` the copy replaces the report, and with `>> INPUT` the report is added to the original. Both exit with 0.
- A `--report` file that's the input or the output, or a link to either, is refused with exit code 2 before anything is converted. That keeps rules 7 and 8. If that only shows once the copy is saved, as with `out` and `OUT` on a disk that ignores case, the report isn't saved, and the exit code is 3.
- A bad output beside a good `--report` file gets the message that it would get alone.
- A `--report` file may be `/dev/null`, even if the output is too, but no other device, and no pipe. If it's a symbolic link, the file that it leads to is replaced.
- A symbolic link that takes the report's name during the run isn't followed, so the report is lost, with exit code 3.
- The copy is saved first, then the report, and then the report is printed. A Ctrl-C that comes too late to stop the copy doesn't stop the report from being saved, if that takes under 5 seconds.
- The copy and the report are two saves. A kill, a second Ctrl-C or a power cut between them leaves the new copy beside the earlier report, as a report that can't be saved does. Two runs that name the same two files at once may leave one's copy beside the other's report.
- If the disk fails just as a saved file's folder is synced, the new file is in place, but doesn't count as saved. For the copy, the exit code is 2 and the report's file stays as it was. For the report, it's 3.
- A tensor that keeps its type is copied bit for bit, and counts as all exact. In one that changes type, each NaN becomes that type's standard quiet NaN, and loses its sign and payload.
- A shape with no dimensions has one element. An empty tensor overlaps nothing, but its offset can't be past the end of the data.
- The input's tensors may be in any order, unaligned, with gaps between them or bytes after them. The copy's data is in the header's order, with nothing between or after.
- Names may be empty or repeated. The report shows a control character in one as U+FFFD. A name of over 200 bytes is shown whole, but its line isn't aligned with the others.
- A `--set` that applies to no tensor gets a warning and doesn't fail the run, so that one command line can serve every shard of a model.
- An existing output is replaced, unless it's the input or a link to it.
- Root is refused a colleague's file in a sticky folder too, if it has given up the right to replace it, as in some containers.
- The input has to be a regular file, and the output can't be a pipe.
- For rule 14, a run lasts until the copy is on the disk and about to take its name. A later change undoes nothing, and doesn't stop the report.
- An input that's a hard link to a leftover isn't refused, and isn't lost. But a run that clears that leftover away moves the input's status change time, so it fails by rule 14. The next one works.
- Ctrl-C removes the unfinished copy. A power cut may leave it, as a kill may.
- An unfinished save's kind of name is refused whichever output it's for, in upper or lower case, and even if no file has it.
- With a limit, the types are tried before the copy is written. If a tensor then costs something other than it did in its trial, the input has changed, whatever its times say. That keeps rule 9.
- An input that changes gets exit code 2 even if what was read of it would be refused.
- A refused checkpoint (exit code 1), an input that changes and an output or a `--report` file that can't be created (all 2) come before "nothing fits" (4), and print no report.
- An AMOUNT has no sign, and has digits on both sides of any point, so `+1`, `.5` and `5.` are refused. Only an error that isn't a percentage may have an exponent. One that's too small for an `f32` is 0, and `Infinity` is refused.
- A limit that's given twice gets two lines in the report.
- A list of several types needs a `--limit` even if it applies to no tensor. `f32,keep` repeats no word, even for an `f32` tensor.
- The input's size in the report is that of the whole file, with any gaps and bytes after the tensors. The copy's is given even if it went to `/dev/null`.
