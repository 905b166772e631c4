"""Writes a small checkpoint to standard output. Adapt it to export your own weights."""
import struct
import sys

F32 = 1
TENSORS = [
    ("layer0.weight", [2, 3], [0.5, 0.1, -2.0, 1e-5, -1e-9, 0.0]),
    ("layer0.norm", [2], [1.0, 1.0001]),
    ("head.scale", [], [1e5]),
]

entries, data = b"", b""
for name, shape, values in TENSORS:
    name_bytes = name.encode()
    elements = struct.pack(f"<{len(values)}f", *values)
    entries += struct.pack("<Q", len(name_bytes)) + name_bytes
    entries += struct.pack(f"<BQ{len(shape)}Q", F32, len(shape), *shape)
    entries += struct.pack("<QQ", len(data), len(elements))
    data += elements

sys.stdout.buffer.write(b"TENSORS1" + struct.pack("<Q", len(entries)) + entries + data)
