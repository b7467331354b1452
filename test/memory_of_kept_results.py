#!/usr/bin/env python3
"""Measures the heap that a result holds for as long as its caller keeps it.

No claim can see a list's spare capacity, and it changes no answer.
"""
import unittest

from support.cost_report import measure
from support.package import calls_in, public_calls

COPIES = 8

# What a result may hold beyond its own bits, including its place in the list that keeps it.
SPARE_BYTES = 100

# `near` cancels all but the last few bits of `long`.
OPERANDS = """\
long = Float.from_int(2, 50_000).value.sqrt().value
near = long.with_precision(49_990).value
three = Float.from_int(3, 2).value
short_of_one = long.div(three).value
whole = Integer.from_int(3).pow(30_000)
zeros = "0".repeat(15_000)
"""

# Each way for a long number to become a short one: by rounding, cancellation or underflow.
CALLS = [
    "long.with_precision({bits})",
    "long.add(three, {bits})", "long.add(near.neg(), {bits})",
    "long.sub(three, {bits})", "long.sub(near, {bits})",
    "Float.total([long, three, long], {bits})", "Float.total([three, long, long.neg()], {bits})",
    "long.mul(three, {bits})",
    "long.mul_add(three, long, {bits})", "long.mul_add(near, near.mul(near).value.neg(), {bits})",
    "long.div(three, {bits})", "three.div(long, {bits})",
    "long.rem(three, {bits})", "long.rem(near, {bits})",
    "long.rem_nearest(three, {bits})", "long.rem_nearest(near, {bits})",
    "long.sqrt({bits})",
    "Float.from_parts(whole, 0, {bits})",
    "Float.from_parts(whole.add_int(1).sub(whole), 0, {bits})",
    "Float.from_parts(whole, -exponent_limit - whole.magnitude.bit_length(), {bits}, :toward_zero)",
    'Float.parse("1." + zeros + "1", {bits})', 'Float.parse("1" + zeros, {bits})',
    'Float.parse(zeros + "1", {bits})',
    "Float.from_int(7, {bits})", "Float.from_f64(0.1, {bits})",
    "Float.pi({bits})", "long.exp({bits})", "long.ln({bits})",
    "long.pow(three, {bits})", "three.pow(long, {bits})", "three.pow(three, {bits})",
    "long.sin({bits})", "long.cos({bits})", "long.tan({bits})",
    "short_of_one.asin({bits})", "short_of_one.acos({bits})",
    "long.atan({bits})", "long.atan2(three, {bits})",
]

# Without the ballast, the peak might come while the operands are made, and hide the results.
KEEP = ("ballast = List.filled(1 << 20, u8(1)); "
        "results = List.filled_by(each({few}, {many}), _ => {call}); ballast.size > results.size")


def held_bytes(calls):
    """Returns how much the peak of the heap grows for each further result that's kept."""
    lines = [KEEP.format(few=COPIES, many=2 * COPIES, call=call) for call in calls]
    costs = measure(lines, setup=OPERANDS.splitlines())
    return {call: (many.heap - few.heap) // COPIES for call, (few, many) in zip(calls, costs)}


class KeptResults(unittest.TestCase):
    def test_a_result_holds_only_what_its_own_precision_needs(self):
        for bits in [1, 53, 1000, 20_000]:
            for call, held in held_bytes([call.format(bits=bits) for call in CALLS]).items():
                with self.subTest(call):
                    self.assertLessEqual(held, bits // 8 + SPARE_BYTES)

    def test_every_call_that_rounds_to_a_float_is_measured(self):
        public = public_calls(returning="Rounded<Float>")
        self.assertIn("mul_add", public)
        self.assertEqual(public - calls_in(" ".join(CALLS)), set())


unittest.main()
