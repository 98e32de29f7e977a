#!/usr/bin/env python3
"""Prints the largest run, with the longest text, and checks that each row is on one sheet."""
import base64, re
from built_server import call, serving
from chromium import open_tab
from lab_steps import lock, open_run, order

PAPERS = {"A4": (8.27, 11.69), "US Letter": (8.5, 11)}  # in inches


def sheets_of_rows(pdf):
    """A tagged PDF has an element for each row, and says which sheets its contents are on."""
    elements = dict(re.findall(rb"(\d+) 0 obj\s*<</Type /StructElem(.*?)endobj", pdf, re.S))

    def sheets(element):
        contents = re.sub(rb"/P \d+ 0 R|/Pg \d+ 0 R", b"", element)
        children = [elements[it] for it in re.findall(rb"(\d+) 0 R", contents) if it in elements]
        return set(re.findall(rb"/Pg (\d+) 0 R", element)).union(*map(sheets, children))

    return [sheets(it) for it in elements.values() if re.search(rb"/S /TR\b", it)]


with serving("data"):
    codes = [f"{i:W>40}" for i in range(383)]
    call("catalog/add", codes=codes, details={"kind": "candidate", "target": "W" * 60, "format": "M" * 60})
    call("catalog/add", codes=["REFERENCE"], details={"kind": "reference"})
    run = open_run()
    order(codes)
    lock(run)
    call("failures/mark", number=run, tubes=list(range(1, 385, 7)), reason="W" * 200)

    with open_tab() as tab:
        tab.visit(f"/runs/{run}", until="document.querySelectorAll('tbody tr').length == 384")
        for paper, (width, height) in PAPERS.items():
            printed = tab.send("Page.printToPDF", paperWidth=width, paperHeight=height, generateTaggedPDF=True)
            _heading, *rows = sheets_of_rows(base64.b64decode(printed["data"]))
            assert len(rows) == 384
            split = [tube for tube, sheets in enumerate(rows, 1) if len(sheets) != 1]
            assert not split, f"on {paper}, the rows of {len(split)} tubes are split, the first being {split[0]}"
            print(f"{paper}: {len(set().union(*rows))} sheets")
