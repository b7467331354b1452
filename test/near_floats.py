#!/usr/bin/env python3
"""Undoes a million-bit result with each call, so that its answer is a million bits from a float."""
import random
import unittest

from stopwatch import MILLION, Stopwatch, double

# Each call's inverse, and whether the two rise with their operands from 0 to 1.
INVERSES = {
    "exp": ("ln", True), "ln": ("exp", True), "sin": ("asin", True), "asin": ("sin", True),
    "cos": ("acos", False), "acos": ("cos", False), "tan": ("atan", True), "atan": ("tan", True),
}


class NearFloats(unittest.TestCase):
    def test_each_call_undoes_its_inverse(self):
        for call, (inverse, rises) in INVERSES.items():
            with self.subTest(call):
                x = double(random.uniform(0.1, 0.9))
                long, first_note = watch.call(10, inverse, MILLION, x)
                is_above = (first_note == "rounded_up") == rises
                note = "rounded_down" if is_above else "rounded_up"
                self.assertEqual(watch.call(30, call, 53, long), (x, note))

    def test_a_power_that_needs_a_logarithm(self):
        x = double(random.uniform(1.1, 9))
        fourth_power, _ = watch.call(2, "pow", MILLION, x, double(4))
        above, _ = watch.call(10, "add", MILLION, fourth_power, f"1p{20 - MILLION}/1")
        self.assertEqual(watch.call(30, "pow", 53, above, double(0.25)), (x, "rounded_down"))


watch = Stopwatch("near_float_driver")
random.seed(1)
unittest.main()
