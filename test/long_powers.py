#!/usr/bin/env python3
"""Checks that a small whole power or a square root takes under two seconds at a million bits."""
import random
import unittest

from stopwatch import MILLION, Stopwatch, double, random_operand

DIRECTIONS = [
    "nearest_even", "nearest_away", "toward_zero", "away_from_zero", "toward_positive",
    "toward_negative",
]


def value(operation, bits, *operands):
    return watch.call(10, operation, bits, *operands)[0]


def power(base, exponent, bits, rounding="nearest_even"):
    return watch.call(2, "pow", bits, base, double(exponent), rounding=rounding)


class LongPowers(unittest.TestCase):
    # A failure would otherwise print, and compare line by line, a million bits.
    def assertSame(self, actual, expected):
        self.assertTrue(actual == expected, f"...{str(actual)[-60:]} != ...{str(expected)[-60:]}")

    def test_a_root_is_squared_and_cubed(self):
        root = value("sqrt", MILLION, double(2))
        self.assertSame(power(root, 2, 53), (double(2), "rounded_down"))
        self.assertSame(
            power(root, 2, 53, "toward_positive"), (double(2.0000000000000004), "rounded_up"))
        self.assertSame(power("-" + root, 3, 53), (double(-2.8284271247461903), "rounded_down"))

    def test_a_third_is_inverted(self):
        third = value("div", MILLION, double(1), double(3))
        self.assertSame(power(third, -1, 53), (double(3), "rounded_up"))
        self.assertSame(
            power(third, -1, 53, "toward_zero"), (double(2.9999999999999996), "rounded_down"))

    def test_long_results_are_those_of_the_arithmetic(self):
        root = value("sqrt", MILLION, double(2))
        self.assertSame(power(double(2), 0.5, MILLION), (root, "rounded_up"))
        thousandth = value("div", MILLION, double(1), double(1000))
        self.assertSame(power(double(10), -3, MILLION), (thousandth, "rounded_up"))
        x = random_operand(0)
        for rounding in DIRECTIONS:
            product = watch.call(2, "mul", MILLION, x, x, rounding=rounding)
            self.assertSame(power(x, 2, MILLION, rounding), product)

    def test_a_long_square_is_exact_or_a_tie(self):
        def one_plus(bits, *places):
            return value("total", bits, double(1), *(f"1p{-place}/1" for place in places))

        x = one_plus(MILLION, 999_999)
        self.assertSame(power(x, 2, 1_999_999), (one_plus(1_999_999, 999_998, 1_999_998), "exact"))
        self.assertSame(power(x, 2, 1_999_998), (one_plus(1_999_998, 999_998), "rounded_down"))
        self.assertSame(
            power(x, 2, 1_999_998, "nearest_away"),
            (one_plus(1_999_998, 999_998, 1_999_997), "rounded_up"))


watch = Stopwatch("power_driver")
random.seed(1)
unittest.main()
