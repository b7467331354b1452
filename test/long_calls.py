#!/usr/bin/env python3
"""Times exponentials, logarithms, powers and angles at a million bits and more."""
import unittest

from stopwatch import MILLION, Stopwatch, double

MILLION_DIGITS = 3_321_929


class LongCalls(unittest.TestCase):
    def test_the_logarithm_of_a_long_e(self):
        e, _ = watch.call(30, "exp", 2 * MILLION, double(1))
        self.assertEqual(watch.call(30, "ln", 53, e), (double(1), "rounded_up"))
        self.assertEqual(
            watch.call(30, "ln", 53, e, rounding="toward_zero"),
            (double(0.9999999999999999), "rounded_down"))

    def test_a_million_digits(self):
        for call, x, ending in [
            ("ln", 2, f"443357243441p-3321924/{MILLION_DIGITS}"),
            ("atan", 0.5, f"247762304081p-3321926/{MILLION_DIGITS}"),
        ]:
            with self.subTest(call):
                value, note = watch.call(30, call, MILLION_DIGITS, double(x))
                self.assertEqual((value[-len(ending):], note), (ending, "rounded_up"))

    def test_a_long_result_is_undone(self):
        for outer, inner, x, note in [
            ("atan", "tan", 1, "rounded_up"),
            ("exp", "ln", 2, "rounded_down"),
            ("sin", "asin", 0.5, "rounded_up"),
        ]:
            with self.subTest(outer):
                long, _ = watch.call(10, inner, MILLION, double(x))
                self.assertEqual(watch.call(30, outer, 53, long), (double(x), note))


watch = Stopwatch("long_call_driver")
unittest.main()
