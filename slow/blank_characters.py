#!/usr/bin/env python3
"""Draws every character in a code name's font, and expects the catalog to refuse each that leaves no ink.

The answer depends on the machine's fonts, so the gate doesn't run this. After `stet build`:

    PROGRAM=tmp/main slow/blank_characters.py
"""
import pathlib, sys, tempfile

sys.path.insert(0, str(pathlib.Path(__file__).parent.parent / "test"))
from built_server import Refused, call, serving
from chromium import open_tab

# A plain space is allowed between words.
FIND_BLANKS = r"""{
  const pen = new OffscreenCanvas(96, 64).getContext("2d", { willReadFrequently: true })
  pen.font = "600 16px " + getComputedStyle(document.documentElement).getPropertyValue("--font-code")
  Array.from({ length: 0x110000 }, (_, point) => String.fromCodePoint(point)).filter(character => {
    if (/[ \p{Unassigned}\p{Private_Use}\p{Surrogate}]/u.test(character)) return false
    pen.clearRect(0, 0, 96, 64)
    pen.fillText(character, 40, 40)
    return !pen.getImageData(0, 0, 96, 64).data.some(Boolean)
  })
}"""


def is_accepted(code):
    try:
        call("catalog/add", codes=[code], details={"kind": "candidate"})
        return True
    except Refused:
        return False


with tempfile.TemporaryDirectory() as folder, serving(f"{folder}/data"), open_tab() as tab:
    tab.visit("/catalog", until="location.pathname == '/catalog'")
    blanks = tab.evaluate(FIND_BLANKS)
    assert "\u200b" in blanks and is_accepted("KES-7")
    accepted = [
        f"U+{ord(it):04X}" for it in blanks if any(map(is_accepted, [it, f"{it}KES-7", f"KES{it}-7", f"KES-7{it}"]))
    ]
    assert not accepted, f"these leave no ink, and were accepted: {' '.join(accepted)}"
    print(f"{len(blanks)} characters leave no ink, and each was refused")
