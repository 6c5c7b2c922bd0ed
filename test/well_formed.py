#!/usr/bin/env python3
"""Damages a report at each character. It has to be refused just when Python's XML parser refuses it, and
otherwise its cases have to get the names that Python reads."""
from pathlib import Path
from xml.parsers import expat

from program import run

# Python accepts versions that XML doesn't, so this part is left whole.
START = '<?xml version="1.0"'
REST = (" encoding='utf-8'?><!--a--><testsuite><?b c?><testcase name='d&lt;&#65;&#xe9;\r\ne' f=\"\" ff=''>"
        "]]&amp;<![CDATA[<]]><g:h/></testcase ></testsuite>\n")


def read(report):
    """Each element's name and attributes, or None if the report has to be refused."""
    elements = []
    parser = expat.ParserCreate("utf-8")
    parser.StartElementHandler = lambda *element: elements.append(element)
    try:
        parser.Parse(report, True)
    except expat.ExpatError:
        return None
    return elements if elements[0][0] == "testsuite" else None


damaged = {REST[:at] + new + REST[at + removed:]
           for at in range(len(REST)) for removed in [0, 1] for new in ["", *"<>&;/'\"=-?!] x1é\x01"]}
for rest in sorted(damaged):
    report = (START + rest).encode()
    Path("r.xml").write_bytes(report)
    elements = read(report)
    cases = [attributes for name, attributes in elements or [] if name == "testcase"]
    # No test can have a control character in its name, so such a case has to be unmatched.
    tests = [{"name": case["name"]} for case in cases if min(case.get("name", ""), default="") >= " "]
    ran = run({"tests": tests}, 1, "--reports=r.xml", "--report-name={name}")
    if elements is None:
        assert (ran.exit_code, ran.stdout) == (1, "") and "r.xml" in ran.stderr, report
    else:
        counts = f"cases: {len(cases)}, unmatched: {len(cases) - len(tests)},"
        assert ran.exit_code == 0 and counts in ran.stderr, (report, ran.stderr)
