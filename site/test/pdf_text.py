"""Reads the words on each sheet of a PDF that Chromium has printed. It suits no other PDF."""
import re
import zlib


def sheets(pdf):
    """Each sheet's text, with no spaces, since a line may break at any of them."""
    objects = dict(re.findall(r"\n(\d+) 0 obj\n(.*?)\nendobj", pdf.decode("latin1"), re.S))

    def stream(owner, key):
        header, body = objects[re.search(rf"/{key} (\d+) 0 R", owner)[1]].split("stream\n", 1)
        if "/FlateDecode" not in header:
            return body
        return zlib.decompressobj().decompress(body.encode("latin1")).decode("latin1")

    def letters(font):
        """The letter for each of a font's codes, which are written in hex."""
        singles, _, ranges = stream(font, "ToUnicode").split("endcodespacerange")[1].partition("beginbfrange")
        found = {int(code, 16): text for code, text in re.findall(r"<(\w+)> <(\w+)>", singles)}
        for first, last, text in re.findall(r"<(\w+)> <(\w+)> <(\w+)>", ranges):
            for step in range(int(last, 16) - int(first, 16) + 1):
                found[int(first, 16) + step] = f"{int(text, 16) + step:04X}"
        return {code: bytes.fromhex(text).decode("utf-16-be") for code, text in found.items()}

    def text_of(sheet):
        text = ""
        for name, codes in re.findall(r"/F(\d+) [\d.]+ Tf|<(\w+)> Tj", stream(sheet, "Contents")):
            if name:
                known, digits = letters(objects[name]), 4 if "/Type0" in objects[name] else 2
            for at in range(0, len(codes), digits):
                text += known[int(codes[at:at + digits], 16)]
        return "".join(text.split())

    return [text_of(it) for it in objects.values() if it.startswith("<</Type /Page\n")]
