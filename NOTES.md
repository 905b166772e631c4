# Notes

## Open questions
- **Which category wins when a value is unchanged, but is subnormal in its new type?** 2^-15 as a half float is both exact and newly subnormal, and the spec allows it only one category. It's counted as subnormal, because the spec asks for *every* element that becomes subnormal. It adds nothing to the largest error. An element that was subnormal already hasn't *become* so, and counts as exact, rounded or flushed.
- **Is the largest error absolute or relative?** It's absolute, so it's `Infinity` for a tensor in which anything overflowed.
- **Should the largest error be printed with more digits?** It has just enough to identify it as an `f32`, so 2^63 is 9223372000000000000. Read as a decimal or a double, it can be a hair below the true error, and a script that checks rule 2 that way would see it broken. Printing it as a double would cure that, with up to 17 digits.
- **Should the input be read twice, to be sure that it didn't change?** A program that writes to it through a memory mapping may move none of its times. The copy then has some old weights and some new ones, and the run exits with 0. Comparing a hash from a second read would catch that, and would double the reading, so it isn't done.
- **Should a new copy be as private as its original?** It gets the usual permissions of a new file, so other users may be able to read a copy of weights that they couldn't read before. `cp` would keep the original's.
- **Should a report that's redirected to the input or the output be refused?** It isn't. With `> OUTPUT` the copy replaces the report, and with `>> INPUT` the report is added to the original. Both exit with 0.

## Rules that must always hold
1. Every element is counted in exactly one of the five categories, so a tensor's counts add up to its element count.
2. The report hides no damage: every overflow, new subnormal and flush to zero is counted, and no element moved by more than the largest error.
3. Narrowing gives the nearest value, and a tie goes to the even one.
4. Widening and then narrowing gives back the original bits of every value that isn't a NaN.
5. A header is refused if a tensor's shape and type disagree with its byte length, or if two tensors overlap.
6. Converting in pairs gives the same bytes and the same report as converting one element at a time.
7. My original is never changed, and I never get half a copy.
8. Every tensor is in the copy, whole, where the copy's header says.

## Other rules
- A tensor that keeps its type is copied bit for bit, and counts as all exact. In one that changes type, each NaN becomes that type's standard quiet NaN, and loses its sign and payload.
- A shape with no dimensions has one element. An empty tensor overlaps nothing, but its offset can't be past the end of the data.
- The input's tensors may be in any order, unaligned, with gaps between them or bytes after them. The copy's data is in the header's order, with nothing between or after.
- Names may be empty or repeated. The report shows a control character in one as U+FFFD. A name of over 200 bytes is shown whole, but its line isn't aligned with the others.
- A `--set` that applies to no tensor gets a warning and doesn't fail the run, so that one command line can serve every shard of a model.
- An existing output is replaced, unless it's the input or a link to it.
- The input has to be a regular file, and the output can't be a pipe. If the input changes while it's being read, the run fails and saves nothing. Renaming it or changing its permissions counts too. If it's removed, or another file is renamed over it, the copy is of the file that was opened.
- Ctrl-C removes the unfinished copy. A kill or a power cut may leave it as a hidden file, which the next run with that output removes.
