#!/usr/bin/env python3
"""Times pi, exponentials, logarithms, powers and angles on ordinary operands, at each precision."""
import random
import unittest

from support import time_limits
from support.operands import MILLION, double, random_operand
from support.package import public_calls
from support.stopwatch import Stopwatch

# Each call, and the exponents of its operands.
CALLS = [
    ("pi", []), ("exp", [3]), ("exp", [8]), ("ln", [3]), ("ln", [100]),
    ("pow", [3, 3]), ("pow", [8, 3]), ("sin", [3]), ("sin", [8]), ("cos", [3]), ("tan", [3]),
    ("asin", [0]), ("acos", [0]), ("atan", [1]), ("atan", [3]), ("atan2", [3, 3]),
]

BITS_IN_A_MILLION_DIGITS = 3_321_929


class OrdinaryCalls(unittest.TestCase):
    def test_each_call_at_200_bits(self):
        self.check_each_call(time_limits.ORDINARY_AT_200_BITS, 200, repeats=200)

    def test_each_call_at_100_000_bits(self):
        self.check_each_call(time_limits.ORDINARY_AT_100_000_BITS, 100_000)

    def test_each_call_at_a_million_bits(self):
        self.check_each_call(time_limits.ORDINARY_AT_A_MILLION_BITS, MILLION)

    def test_a_logarithm_and_an_arctangent_to_a_million_digits(self):
        bits = BITS_IN_A_MILLION_DIGITS
        for call, x, ending in [
            ("ln", 2, f"443357243441p-3321924/{bits}"),
            ("atan", 0.5, f"247762304081p-3321926/{bits}"),
        ]:
            with self.subTest(call):
                value, note = watch.call(time_limits.A_MILLION_DIGITS, call, bits, double(x))
                self.assertEqual((value[-len(ending):], note), (ending, "rounded_up"))

    def test_every_call_that_narrows_bounds_is_timed(self):
        public = public_calls("exponentials.stet") | public_calls("trigonometry.stet")
        self.assertEqual(public, {call for call, _ in CALLS})

    def check_each_call(self, limit, bits, repeats=1):
        for call, exponents in CALLS:
            with self.subTest(call, exponents=exponents):
                drawn = [[random_operand(bits, each) for each in exponents] for _ in range(repeats)]
                for _, note in watch.call_each(limit, call, bits, drawn):
                    self.assertIn("rounded", note)


watch = Stopwatch()
random.seed(1)
unittest.main()
