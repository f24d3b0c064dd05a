"""Reads the program's PNG files with Python's own zlib, for the scripts beside it."""
import struct
import zlib


def read_png(path):
    """Returns its rows of pixels."""
    data, chunks, at = path.read_bytes(), {}, 8
    assert data[:8] == b"\x89PNG\r\n\x1a\n", path
    while at < len(data):
        end = at + 8 + int.from_bytes(data[at : at + 4], "big")
        assert zlib.crc32(data[at + 4 : end]) == int.from_bytes(data[end : end + 4], "big")
        chunks[data[at + 4 : at + 8]], at = data[at + 8 : end], end + 4
    width, height, depth, kind = struct.unpack(">IIBB", chunks[b"IHDR"][:10])
    assert kind == (0 if depth == 8 else 3)
    packed, size = zlib.decompress(chunks[b"IDAT"]), 1 + (width * depth + 7) // 8
    assert len(packed) == size * height and not any(packed[::size])
    unpacked = [bytes(byte >> shift & 2**depth - 1 for shift in range(8 - depth, -1, -depth)) for byte in range(256)]
    return [b"".join(unpacked[byte] for byte in packed[y * size + 1 : (y + 1) * size])[:width] for y in range(height)]


def marks_in(rows):
    """Returns the black pixels and the gray ones, of some of a page's rows."""
    assert max(map(max, rows)) <= 2, "a page has only three colors"
    return tuple(
        {(x, y) for y, row in enumerate(rows) if color in row for x, at in enumerate(row) if at == color}
        for color in (1, 2)
    )


def around(points, radius):
    steps = range(-radius, radius + 1)
    return {(x + dx, y + dy) for x, y in points for dx in steps for dy in steps}
