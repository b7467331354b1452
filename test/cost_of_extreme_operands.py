#!/usr/bin/env python3
"""Checks that huge and tiny operands add no work or heap to a power, a logarithm or an angle."""
import unittest

from support.cost_report import Cost, measure
from support.package import EXPONENT_LIMIT

MOST_AT_200_BITS = Cost(work=2_000_000, heap=2000)
MOST_AT_5000_BITS = Cost(work=60_000_000, heap=40_000)

# Each is tried with x and y at every pair of these exponents.
CALLS = [
    "x.exp()", "x.neg().exp()", "x.ln()", "x.pow(y)", "x.pow(y.neg())", "x.sin()", "x.cos()",
    "x.tan()", "x.asin()", "x.acos()", "x.atan()", "x.atan2(y)", "x.atan2(y.neg())",
]
EXPONENTS = (1 - EXPONENT_LIMIT, -1 << 28, -1 << 16, -300, 0, 60, 1 << 28, EXPONENT_LIMIT)


class ExtremeOperands(unittest.TestCase):
    def test_costs_stay_low_when_series_are_summed_term_by_term(self):
        self.check_costs(200, MOST_AT_200_BITS)

    def test_costs_stay_low_when_series_are_summed_in_pieces(self):
        self.check_costs(5000, MOST_AT_5000_BITS)

    def check_costs(self, bits, most):
        # A power of two is the likeliest to give an answer that's just beside a float.
        for digits, length in [(1, 1), (2**53 - 1, 53)]:
            mantissa = f"Integer.from_int({digits})"
            made = f"Float.from_parts({mantissa}, each{EXPONENTS} - {length}, {bits}).value"
            lines = [f"x = {made}; y = {made}; _ = {call}; true" for call in CALLS]

            # A huge value is refused as an angle, a sine or a cosine.
            for call, costs in zip(CALLS, measure(lines, may_fail=True)):
                with self.subTest(f"{call} with {length} bits set"):
                    self.assertLess(max(cost.work for cost in costs), most.work)
                    self.assertLess(max(cost.heap for cost in costs), most.heap)


unittest.main()
