#!/usr/bin/env python3
"""Times the totals of a million values, in each shape of list that tools/long_total.stet makes."""
import math
import unittest

from support import time_limits
from support.operands import MILLION
from support.package import build
from support.stopwatch import answers_within


class Totals(unittest.TestCase):
    def test_totals_of_a_million_values(self):
        program, million = build("long_total"), range(MILLION)
        for shape, expected in {
            "tenths": 100_000,
            "measurements": math.fsum((n - 400_000) * 0.37 for n in million),
            "series": math.fsum((-1) ** n / (n + 1) for n in million),
            "chain": math.fsum(math.ldexp(0.1, -50 * n) for n in million),
            "scattered": 0.1,
            "canceling": 0,
            "one_long": math.fsum([1 / 3] + [0.1] * 999_999),
        }.items():
            with self.subTest(shape):
                [answer] = answers_within(time_limits.TOTAL_OF_A_MILLION, program, [shape])
                self.assertEqual(float(answer), expected)


unittest.main()
