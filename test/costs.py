#!/usr/bin/env python3
"""Measures the time and memory of totals, pi, exponentials, logarithms, powers and angles."""
import math
import random
import re
import resource
import subprocess
import sys
import unittest
from pathlib import Path

PACKAGE = Path(__file__).resolve().parent.parent
DRIVER = PACKAGE / "tmp/timed_driver"
LONG_TOTAL = PACKAGE / "tmp/long_total"
LIMIT = 1 << 60

# The exponents of ordinary operands, for each call.
CALLS = {
    "pi": [], "exp": [3], "ln": [3], "pow": [3, 3], "sin": [3], "cos": [3], "tan": [3],
    "asin": [0], "acos": [0], "atan": [3], "atan2": [3, 3],
}

# Each is tried with x and y at every pair of these exponents.
EXTREME_CALLS = [
    "x.exp()", "x.neg().exp()", "x.ln()", "x.pow(y)", "x.pow(y.neg())", "x.sin()", "x.cos()",
    "x.tan()", "x.asin()", "x.acos()", "x.atan()", "x.atan2(y)", "x.atan2(y.neg())",
]
EXTREMES = (1 - LIMIT, -1 << 28, -1 << 16, -300, 0, 60, 1 << 28, LIMIT)


def operand(bits, top):
    return f"{random.getrandbits(bits) | 1 << (bits - 1)}p{top - bits}/{bits}"


def ordinary(call, bits):
    return " ".join([call, str(bits), "nearest_even", *(operand(bits, top) for top in CALLS[call])])


def timed(lines, program=DRIVER):
    """Returns the program's answers, and its time on the processor for each."""
    before = resource.getrusage(resource.RUSAGE_CHILDREN)
    output = subprocess.check_output([program], input="\n".join(lines), text=True, timeout=120)
    after = resource.getrusage(resource.RUSAGE_CHILDREN)
    seconds = after.ru_utime + after.ru_stime - before.ru_utime - before.ru_stime
    return output.splitlines(), seconds / len(lines)


def costs(line):
    """Returns the most work and the most heap that any of the line's cases takes."""
    report = subprocess.check_output(
        ["stet", "eval", "anyfloat.stet", "--cost", line], cwd=PACKAGE, text=True)
    assert "=> true" in report and "panic" not in report, report
    return [max(map(int, re.findall(rf"(\d+) {unit}", report))) for unit in ("units", "bytes")]


class Costs(unittest.TestCase):
    @classmethod
    def setUpClass(cls):
        subprocess.check_call(["stet", "build", "tools/driver.stet", "-o", DRIVER], cwd=PACKAGE)

    def test_ordinary_calls(self):
        for bits, count, limit in [(200, 200, 0.001), (100_000, 1, 5)]:
            for call in CALLS:
                with self.subTest(f"{call} at {bits} bits"):
                    answers, seconds = timed([ordinary(call, bits) for _ in range(count)])
                    self.assertTrue(all("rounded" in answer for answer in answers))
                    self.assertLess(seconds, limit)

    def test_angles_just_inside_the_limit(self):
        last = f"{2**53 - 1}p{2**20 - 53}/53"
        for call, angle, value, note in [
            ("sin", "1p1048575/53", 0.5953843337067836, "rounded_down"),
            ("cos", last, 0.026561274848439037, "rounded_up"),
            ("tan", "-" + last, -37.63551233157356, "rounded_down"),
        ]:
            with self.subTest(call):
                [answer], seconds = timed([f"{call} 53 nearest_even {angle}"])
                mantissa, exponent, accuracy = re.split("[p ]", answer, maxsplit=2)
                self.assertEqual((int(mantissa) * 2.0 ** int(exponent), accuracy), (value, note))
                self.assertLess(seconds, 10)

    def test_totals_of_a_million_values(self):
        subprocess.check_call(
            ["stet", "build", "tools/long_total.stet", "-o", LONG_TOTAL], cwd=PACKAGE)
        million = range(1_000_000)
        for shape, expected in {
            "tenths": 100_000,
            "measurements": math.fsum((n - 400_000) * 0.37 for n in million),
            "series": math.fsum((-1) ** n / (n + 1) for n in million),
            "chain": math.fsum(math.ldexp(0.1, -50 * n) for n in million),
            "scattered": 0.1,
            "canceling": 0,
            "one_long": math.fsum([1 / 3] + [0.1] * 999_999),
        }.items():
            with self.subTest(shape):
                [answer], seconds = timed([shape], LONG_TOTAL)
                self.assertEqual(float(answer), expected)
                self.assertLess(seconds, 1)

    def test_huge_and_tiny_operands_cost_no_more(self):
        self.check_extremes(200, most_work=2_000_000, most_heap=2000)

    def test_nor_do_they_when_series_are_summed_in_pieces(self):
        self.check_extremes(5000, most_work=60_000_000, most_heap=40_000)

    def check_extremes(self, bits, most_work, most_heap):
        # A power of two is the likeliest to give an answer that's just beside a float.
        for digits, length in [(1, 1), (2**53 - 1, 53)]:
            mantissa = f"Integer.from_int({digits})"
            made = f"Float.from_parts({mantissa}, each{EXTREMES} - {length}, {bits}).value"
            for call in EXTREME_CALLS:
                with self.subTest(f"{call} with {length} bits set"):
                    work, heap = costs(f"x = {made}; y = {made}; _ = {call}; true")

                    # A unit of work is about a nanosecond.
                    self.assertLess(work, most_work)
                    self.assertLess(heap, most_heap)


sys.set_int_max_str_digits(0)
random.seed(1)
unittest.main()
