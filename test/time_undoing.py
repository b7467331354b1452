#!/usr/bin/env python3
"""Times calls that undo a long result at 53 bits, so that their answer is very near a float."""
import random
import unittest

from support import time_limits
from support.operands import MILLION, double
from support.stopwatch import Stopwatch

# Each call's inverse, and whether the two rise with their operands from 0 to 1.
INVERSES = {
    "exp": ("ln", True), "ln": ("exp", True), "sin": ("asin", True), "asin": ("sin", True),
    "cos": ("acos", False), "acos": ("cos", False), "tan": ("atan", True), "atan": ("tan", True),
}


def long_inverse(call, x):
    return watch.call(time_limits.ORDINARY_AT_A_MILLION_BITS, INVERSES[call][0], MILLION, x)


def undo(call, *operands, rounding="nearest_even"):
    return watch.call(time_limits.UNDOING, call, 53, *operands, rounding=rounding)


class Undoing(unittest.TestCase):
    def test_each_call_undoes_its_inverse_of_a_random_value(self):
        for call, (_, rises) in INVERSES.items():
            with self.subTest(call):
                x = double(random.uniform(0.1, 0.9))
                long, first_note = long_inverse(call, x)
                is_above = (first_note == "rounded_up") == rises
                note = "rounded_down" if is_above else "rounded_up"
                self.assertEqual(undo(call, long), (x, note))

    def test_a_call_undoes_its_inverse_of_a_power_of_two(self):
        for call, x, note in [
            ("atan", double(1), "rounded_up"),
            ("exp", double(2), "rounded_down"),
            ("sin", double(0.5), "rounded_up"),
        ]:
            with self.subTest(call):
                long, _ = long_inverse(call, x)
                self.assertEqual(undo(call, long), (x, note))

    def test_a_power_that_needs_a_logarithm_undoes_a_fourth_power(self):
        x = double(random.uniform(1.1, 9))
        fourth_power, _ = watch.call(time_limits.SMALL_POWER, "pow", MILLION, x, double(4))
        step = f"1p{20 - MILLION}/1"
        above, _ = watch.call(time_limits.PREPARING, "add", MILLION, fourth_power, step)
        self.assertEqual(undo("pow", above, double(0.25)), (x, "rounded_down"))

    def test_the_logarithm_of_a_two_million_bit_e(self):
        e, _ = watch.call(time_limits.UNDOING, "exp", 2 * MILLION, double(1))
        self.assertEqual(undo("ln", e), (double(1), "rounded_up"))
        self.assertEqual(
            undo("ln", e, rounding="toward_zero"), (double(0.9999999999999999), "rounded_down"))


watch = Stopwatch()
random.seed(1)
unittest.main()
