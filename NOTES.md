# Notes

## Open questions
- **Which category wins when a value is unchanged, but is subnormal in its new type?** 2^-15 as a half float is both exact and newly subnormal, and the spec allows it only one category. It's counted as subnormal, because the spec asks for *every* element that becomes subnormal. It adds nothing to the largest error. An element that was subnormal already hasn't *become* so, and counts as exact, rounded or flushed.
- **Is the largest error absolute or relative?** It's absolute, so it's `Infinity` for a tensor in which anything overflowed.

## Rules that must always hold
1. Every element is counted in exactly one of the five categories, so a tensor's counts add up to its element count.
2. The report hides no damage: every overflow, new subnormal and flush to zero is counted, and no element moved by more than the largest error.
3. Narrowing gives the nearest value, and a tie goes to the even one.
4. Widening and then narrowing gives back the original bits of every value that isn't a NaN.
5. A header is refused if a tensor's shape and type disagree with its byte length, or if two tensors overlap.
6. Converting in pairs gives the same bytes and the same report as converting one element at a time.
7. My original is never changed, and I never get half a copy.
