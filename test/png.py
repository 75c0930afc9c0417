"""Reads the screenshots that Chromium takes."""
import struct, zlib


def read_png(data):
    """Returns a function that gives the color at a pixel."""
    width, height, _, kind = struct.unpack(">IIBB", data[16:26])
    packed, at = b"", 8
    while at < len(data):
        size, name = struct.unpack(">I4s", data[at:at + 8])
        if name == b"IDAT":
            packed += data[at + 8:at + 8 + size]
        at += size + 12

    step = {2: 3, 6: 4}[kind]
    raw, stride = zlib.decompress(packed), width * step + 1
    rows = [bytearray(step + width * step)]
    for y in range(height):
        method, above = raw[y * stride], rows[-1]
        row = bytearray(step) + raw[y * stride + 1:(y + 1) * stride]
        for i in range(step, len(row)):
            a, b, c = row[i - step], above[i], above[i - step]
            if method == 4:
                to_a, to_b, to_c = abs(b - c), abs(a - c), abs(a + b - 2 * c)
                guess = a if to_a <= to_b and to_a <= to_c else b if to_b <= to_c else c
            else:
                guess = (0, a, b, (a + b) // 2)[method]
            row[i] = (row[i] + guess) & 255
        rows.append(row)
    return lambda x, y: tuple(rows[y + 1][(x + 1) * step:][:3])
