#!/usr/bin/env python3
"""Checks that each call of NOTES.md's rule 9 takes under ten seconds at a million bits."""
import random
import unittest

from stopwatch import MILLION, Stopwatch, random_operand
from support.package import public_calls

# The exponents of ordinary operands, for each call.
CALLS = {
    "pi": [], "exp": [8], "ln": [100], "pow": [8, 3], "sin": [8], "cos": [3], "tan": [3],
    "asin": [0], "acos": [0], "atan": [1], "atan2": [3, 3],
}


class MillionBits(unittest.TestCase):
    def test_ordinary_operands(self):
        for call, exponents in CALLS.items():
            with self.subTest(call):
                _, note = watch.call(10, call, MILLION, *map(random_operand, exponents))
                self.assertIn("rounded", note)

    def test_no_call_is_left_out(self):
        public = public_calls("exponentials.stet") | public_calls("trigonometry.stet")
        self.assertEqual(public, set(CALLS))


watch = Stopwatch("million_bit_driver")
random.seed(1)
unittest.main()
