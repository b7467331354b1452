"""Measures work and heap with `stet eval --cost`, whose counts don't depend on the machine."""
import json
import subprocess
from typing import NamedTuple

from .package import PACKAGE


class Cost(NamedTuple):
    work: int  # A unit is about a nanosecond.
    heap: int  # The most bytes that were held at once.


def measure(lines, setup=(), may_fail=False):
    """Returns a list for each line of Stet, with the cost of each of its cases in order.

    The lines can use the names that those in `setup` define. Every case has to come out true. With
    `may_fail`, some may end in a failure instead, and those are left out.
    """
    output = subprocess.check_output(
        ["stet", "eval", "anyfloat.stet", "--cost", "--json", "--for", "5m"],
        input="\n".join([*setup, *lines]), cwd=PACKAGE, text=True)
    reports = json.loads(output)["lines"][len(setup):]
    assert len(reports) == len(lines), output
    return [costs_in(report, may_fail) for report in reports]


def costs_in(report, may_fail):
    cases = [case for case in report["cases"] if not (may_fail and case["ending"] == "failed")]
    assert report["is_complete"] and cases, report
    assert all(case["results"] == ["true"] for case in cases), report
    return [Cost(case["work"], case["peak_bytes"]) for case in cases]
