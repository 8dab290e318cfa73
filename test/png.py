#!/usr/bin/env python3
"""Reads the built program's PNG files back with zlib, which shares none of its code."""
import os
import struct
import subprocess
import zlib

BACKGROUND = bytes([13, 14, 28])


def read_rows(name):
    with open(name, "rb") as file:
        data = file.read()
    assert data[:8] == b"\x89PNG\r\n\x1a\n"
    chunks, at = {}, 8
    while at < len(data):
        (size,) = struct.unpack_from(">I", data, at)
        body = data[at + 4 : at + 8 + size]
        assert struct.unpack_from(">I", data, at + 8 + size) == (zlib.crc32(body),)
        chunks[body[:4]] = body[4:]
        at += size + 12
    assert list(chunks) == [b"IHDR", b"IDAT", b"IEND"]
    width, height, *layout = struct.unpack(">IIBBBBB", chunks[b"IHDR"])
    assert layout == [8, 2, 0, 0, 0]
    raw, stride = zlib.decompress(chunks[b"IDAT"]), 1 + 3 * width
    assert len(raw) == height * stride and set(raw[::stride]) == {0}
    return [raw[at + 1 : at + stride] for at in range(0, len(raw), stride)]


# The blank top rows of these sizes have runs of every length that the encoder can write.
for size in [*range(8, 95), 1200]:
    command = f"orbit 3 3 -s 4,4 --size {size} -o dot.png"
    subprocess.run([os.environ["PROGRAM"], *command.split()], check=True, stdout=subprocess.DEVNULL)
    rows = read_rows("dot.png")
    assert len(rows) == size and rows[0] == BACKGROUND * size
    assert rows[size // 2][size // 2 * 3 :][:3] != BACKGROUND
