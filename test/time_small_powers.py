#!/usr/bin/env python3
"""Times powers of million-bit values whose exponent is 0.5 or a small whole number."""
import random
import unittest

from support import time_limits
from support.operands import MILLION, double, random_operand
from support.package import EXPONENT_LIMIT
from support.stopwatch import Stopwatch

DIRECTIONS = [
    "nearest_even", "nearest_away", "toward_zero", "away_from_zero", "toward_positive",
    "toward_negative",
]


def value(operation, bits, *operands, rounding="nearest_even"):
    return watch.call(time_limits.PREPARING, operation, bits, *operands, rounding=rounding)[0]


def power(base, exponent, bits, rounding="nearest_even"):
    return watch.call(
        time_limits.SMALL_POWER, "pow", bits, base, double(exponent), rounding=rounding)


def base_beside(answer, exponent, is_above):
    """Returns a base whose power is just beside a whole number. The exponent is ±2^k."""
    side = "toward_positive" if is_above == (exponent > 0) else "toward_negative"

    def step(operation, *operands):
        return value(operation, MILLION, *operands, rounding=side)

    if exponent == 0.5:
        return step("add", f"{answer**2}p0/200", f"{'' if is_above else '-'}1p{-MILLION}/1")
    base = f"{answer}p0/64" if exponent > 0 else step("div", double(1), f"{answer}p0/64")
    for _ in range(abs(exponent).bit_length() - 1):
        base = step("sqrt", base)
    return base


class SmallPowers(unittest.TestCase):
    # A failure would otherwise print, and compare line by line, a million bits.
    def assertSame(self, actual, expected):
        self.assertTrue(actual == expected, f"...{str(actual)[-60:]} != ...{str(expected)[-60:]}")

    def test_a_root_is_squared_and_cubed(self):
        root = value("sqrt", MILLION, double(2))
        self.assertSame(power(root, 2, 53), (double(2), "rounded_down"))
        self.assertSame(
            power(root, 2, 53, "toward_positive"), (double(2.0000000000000004), "rounded_up"))
        self.assertSame(power("-" + root, 3, 53), (double(-2.8284271247461903), "rounded_down"))

    def test_a_third_is_inverted(self):
        third = value("div", MILLION, double(1), double(3))
        self.assertSame(power(third, -1, 53), (double(3), "rounded_up"))
        self.assertSame(
            power(third, -1, 53, "toward_zero"), (double(2.9999999999999996), "rounded_down"))

    def test_long_results_are_those_of_the_arithmetic(self):
        root = value("sqrt", MILLION, double(2))
        self.assertSame(power(double(2), 0.5, MILLION), (root, "rounded_up"))
        thousandth = value("div", MILLION, double(1), double(1000))
        self.assertSame(power(double(10), -3, MILLION), (thousandth, "rounded_up"))
        x = random_operand(MILLION, 0)
        for rounding in DIRECTIONS:
            product = watch.call(time_limits.SMALL_POWER, "mul", MILLION, x, x, rounding=rounding)
            self.assertSame(power(x, 2, MILLION, rounding), product)

    def test_a_long_square_is_exact_or_a_tie(self):
        def one_plus(bits, *places):
            return value("total", bits, double(1), *(f"1p{-place}/1" for place in places))

        x = one_plus(MILLION, 999_999)
        self.assertSame(power(x, 2, 1_999_999), (one_plus(1_999_999, 999_998, 1_999_998), "exact"))
        self.assertSame(power(x, 2, 1_999_998), (one_plus(1_999_998, 999_998), "rounded_down"))
        self.assertSame(
            power(x, 2, 1_999_998, "nearest_away"),
            (one_plus(1_999_998, 999_998, 1_999_997), "rounded_up"))

    def test_any_small_power_of_any_base(self):
        for exponent in [0.5, -1000, -1, 1, 1000, *random.sample(range(-999, 1000), 3)]:
            anywhere = random.randint(-EXPONENT_LIMIT, EXPONENT_LIMIT)

            # The last two overflow or underflow, unless the exponent is small.
            for top in (0, anywhere >> 10, EXPONENT_LIMIT, 2 - EXPONENT_LIMIT):
                with self.subTest(exponent=exponent, top=top):
                    base = random_operand(MILLION, top)
                    power(base, exponent, MILLION, random.choice(DIRECTIONS))

    def test_any_base_beside_a_short_number(self):
        for exponent in [0.5, -1000, 1000, *random.sample(range(-33, 34), 3)]:
            for short in (1, 3, 4):
                step = random.choice(["", "-"]) + f"1p{3 - MILLION}/1"
                base = value("add", MILLION, double(short), step)
                for bits in (53, MILLION):
                    with self.subTest(exponent=exponent, short=short, bits=bits):
                        power(base, exponent, bits)

    def test_an_answer_a_million_bits_from_a_float_or_a_tie_is_on_the_right_side(self):
        for exponent in (0.5, -1, 2, -4, 32, 512, -512):
            # With 53 bits, the first is a float and the second is a tie.
            for answer, below, above in [
                (2**53 + 2, (2**53 + 2, "rounded_up"), (2**53 + 2, "rounded_down")),
                (2**53 + 1, (2**53, "rounded_down"), (2**53 + 2, "rounded_up")),
            ]:
                for is_above, (result, note) in enumerate([below, above]):
                    with self.subTest(exponent=exponent, answer=answer, is_above=is_above):
                        base = base_beside(answer, exponent, is_above)
                        self.assertSame(power(base, exponent, 53), (double(result), note))


watch = Stopwatch()
random.seed(1)
unittest.main()
