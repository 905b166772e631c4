# tensorconv
Copies a checkpoint with its tensors in single precision (`f32`), half float (`f16`) or bfloat16 (`bf16`), and reports what that cost.

    stet build -o tmp/tensorconv
    python3 examples/make_sample.py > tmp/model.ckpt
    tmp/tensorconv tmp/model.ckpt tmp/small.ckpt --to f16

That prints:

    tensor         from  to   elements  exact  rounded  overflowed  subnormal  flushed   largest error
    layer0.weight  f32   f16         6      3        1           0          1        1  0.000024415553
    layer0.norm    f32   f16         2      1        1           0          0        0  0.000100016594
    head.scale     f32   f16         1      0        0           1          0        0        Infinity
    total          -     -           9      4        2           1          1        1        Infinity

`--set PATTERN=TYPE` chooses a type by name. A pattern has to match the whole name, where `*` is any text, `?` is one character and a backslash makes the next character literal. The first `--set` that matches wins. Other tensors get the `--to` type, or keep their own if there's none.

    tmp/tensorconv tmp/model.ckpt tmp/small.ckpt --to f16 --set '*.norm=f32' --set 'head.*=bf16'

For the report alone, write to `/dev/null`. The exit code is 0 if the copy was saved, whatever it cost, 1 if the checkpoint was refused, 2 for a wrong command line or a file that can't be read or written, and 3 if the copy was saved but the report couldn't be printed.

The data is streamed, so a large tensor takes no more memory than a small one. On one core, 4 GiB of `f32` became `f16` in 2.5 seconds, in a test with the input already cached.

## The categories
| An element is | If |
|-|-|
| overflowed | it was finite, and is now infinite |
| flushed | it wasn't zero, and now is |
| subnormal | it was normal in its old type and is subnormal in its new one, even if its value is unchanged |
| exact | otherwise, its value is unchanged, or it was a NaN and still is |
| rounded | it's none of those |

The largest error is the greatest distance between an element's old and new values.

## The format
Numbers are unsigned, 8 bytes long and little-endian, except where it says otherwise. A file has:
1. The 8 bytes `TENSORS1`.
2. The size in bytes of all the entries.
3. An entry for each tensor: the size of its name, the name in UTF-8, one byte for its type (1 is `f32`, 2 is `f16` and 3 is `bf16`), its number of dimensions, each dimension, its offset from the start of the data, and its byte length.
4. The data, in which each element is little-endian.

## What's proved
- Every finite element is converted to the nearest value of its new type, with ties going to even and overflow as in IEEE 754. It keeps its sign. Infinities stay infinite, and NaNs stay NaNs.
- Widening an `f16` or a `bf16` to `f32` and narrowing it again gives back its bits, unless it's a NaN.
- A tensor's five counts add up to its element count.
- Tensors are converted in runs of up to 65,536 elements. In each run, every element is converted and counted once, in its category above, and the largest error is the largest of the elements' errors, as subtracted in `f32`.
- The fast conversion, in pairs, gives the same bytes, counts and largest error as converting one element at a time.
- Once its entries are decoded, a header is refused exactly if a tensor's shape and type disagree with its byte length, a tensor runs past the end of the data, or two tensors share a byte. No bytes can crash the decoding or that check, short of running out of memory.
- Nothing is converted until a check has found that the output isn't the input.

## What's only tested
- The header's encoding, the elements' byte order, and each type's smallest normal number.
- Reading each run from the right place, combining the runs' largest errors, and laying out the copy. The copy's header is also checked on every run, by the same rules as the input's.
- That subtracting in `f32` gives the exact error.
- Patterns, the report's text and the exit codes.
- That a kill, a power cut or a failing disk leaves the earlier output or the whole new one.

The tests compare whole files with a slow model, and half floats with Python's. slow/huge.sh tries a tensor of over 2^32 elements.
