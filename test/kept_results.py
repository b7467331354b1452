#!/usr/bin/env python3
"""Measures the heap that a result holds for as long as its caller keeps it.

No claim can see a list's spare capacity, and it changes no answer.
"""
import re
import subprocess
import unittest
from pathlib import Path

PACKAGE = Path(__file__).resolve().parent.parent
COPIES = 8

# What a result may hold beyond its own bits, including its place in the list that keeps it.
SPARE_BYTES = 100

OPERANDS = """\
long = Float.from_int(2, 50_000).value.sqrt().value
three = Float.from_int(3, 2).value
"""

# Without the ballast, the peak might come while the operands are made, and hide the results.
KEEP = ("ballast = List.filled(1 << 20, u8(1)); "
        "results = List.filled_by(each({few}, {many}), _ => {call}); ballast.size > results.size\n")


def held_bytes(calls):
    """Returns how much the peak of the heap grows for each further result that's kept."""
    lines = [KEEP.format(few=COPIES, many=2 * COPIES, call=call) for call in calls]
    report = subprocess.check_output(
        ["stet", "eval", "anyfloat.stet", "--cost", "--for", "5m"],
        input=OPERANDS + "".join(lines), cwd=PACKAGE, text=True)
    assert report.count("=> true (all 2 cases)") == len(calls), report
    few, many = (re.findall(rf"cost for {count}: .* (\d+) bytes of heap", report)
                 for count in (COPIES, 2 * COPIES))
    return {call: (int(b) - int(a)) // COPIES for call, a, b in zip(calls, few, many, strict=True)}


class KeptResults(unittest.TestCase):
    def expect_small(self, calls, bits):
        limit = bits // 8 + SPARE_BYTES
        too_large = [f"{call} holds {held} bytes"
                     for call, held in held_bytes(calls).items() if held > limit]
        if too_large:
            self.fail("\n".join([f"{bits} bits allow {limit} bytes, but:", *too_large]))

    def test_a_short_product_of_a_long_value(self):
        self.expect_small(["long.mul(three, 53)"], 53)


unittest.main()
