#!/usr/bin/env python3
"""Measures the time of totals, pi, exponentials, logarithms, powers and angles."""
import math
import random
import re
import resource
import subprocess
import sys
import unittest
from pathlib import Path

PACKAGE = Path(__file__).resolve().parent.parent
DRIVER = PACKAGE / "tmp/timed_driver"
LONG_TOTAL = PACKAGE / "tmp/long_total"

# The exponents of ordinary operands, for each call.
CALLS = {
    "pi": [], "exp": [3], "ln": [3], "pow": [3, 3], "sin": [3], "cos": [3], "tan": [3],
    "asin": [0], "acos": [0], "atan": [3], "atan2": [3, 3],
}


def operand(bits, top):
    return f"{random.getrandbits(bits) | 1 << (bits - 1)}p{top - bits}/{bits}"


def ordinary(call, bits):
    return " ".join([call, str(bits), "nearest_even", *(operand(bits, top) for top in CALLS[call])])


def timed(lines, program=DRIVER):
    """Returns the program's answers, and its time on the processor for each."""
    before = resource.getrusage(resource.RUSAGE_CHILDREN)
    output = subprocess.check_output([program], input="\n".join(lines), text=True, timeout=120)
    after = resource.getrusage(resource.RUSAGE_CHILDREN)
    seconds = after.ru_utime + after.ru_stime - before.ru_utime - before.ru_stime
    return output.splitlines(), seconds / len(lines)


class Costs(unittest.TestCase):
    @classmethod
    def setUpClass(cls):
        subprocess.check_call(["stet", "build", "tools/driver.stet", "-o", DRIVER], cwd=PACKAGE)

    def test_ordinary_calls(self):
        for bits, count, limit in [(200, 200, 0.001), (100_000, 1, 5)]:
            for call in CALLS:
                with self.subTest(f"{call} at {bits} bits"):
                    answers, seconds = timed([ordinary(call, bits) for _ in range(count)])
                    self.assertTrue(all("rounded" in answer for answer in answers))
                    self.assertLess(seconds, limit)

    def test_angles_just_inside_the_limit(self):
        last = f"{2**53 - 1}p{2**20 - 53}/53"
        for call, angle, value, note in [
            ("sin", "1p1048575/53", 0.5953843337067836, "rounded_down"),
            ("cos", last, 0.026561274848439037, "rounded_up"),
            ("tan", "-" + last, -37.63551233157356, "rounded_down"),
        ]:
            with self.subTest(call):
                [answer], seconds = timed([f"{call} 53 nearest_even {angle}"])
                mantissa, exponent, accuracy = re.split("[p ]", answer, maxsplit=2)
                self.assertEqual((int(mantissa) * 2.0 ** int(exponent), accuracy), (value, note))
                self.assertLess(seconds, 10)

    def test_totals_of_a_million_values(self):
        subprocess.check_call(
            ["stet", "build", "tools/long_total.stet", "-o", LONG_TOTAL], cwd=PACKAGE)
        million = range(1_000_000)
        for shape, expected in {
            "tenths": 100_000,
            "measurements": math.fsum((n - 400_000) * 0.37 for n in million),
            "series": math.fsum((-1) ** n / (n + 1) for n in million),
            "chain": math.fsum(math.ldexp(0.1, -50 * n) for n in million),
            "scattered": 0.1,
            "canceling": 0,
            "one_long": math.fsum([1 / 3] + [0.1] * 999_999),
        }.items():
            with self.subTest(shape):
                [answer], seconds = timed([shape], LONG_TOTAL)
                self.assertEqual(float(answer), expected)
                self.assertLess(seconds, 1)


sys.set_int_max_str_digits(0)
random.seed(1)
unittest.main()
