#!/usr/bin/env python3
"""Times the sine, cosine and tangent of angles that are just inside the limit."""
import unittest

from support import time_limits
from support.operands import double
from support.package import ANGLE_LIMIT
from support.stopwatch import Stopwatch


class LargeAngles(unittest.TestCase):
    def test_angles_just_inside_the_limit(self):
        last = f"{2**53 - 1}p{ANGLE_LIMIT - 53}/53"
        for call, angle, value, note in [
            ("sin", f"1p{ANGLE_LIMIT - 1}/53", 0.5953843337067836, "rounded_down"),
            ("cos", last, 0.026561274848439037, "rounded_up"),
            ("tan", "-" + last, -37.63551233157356, "rounded_down"),
        ]:
            with self.subTest(call):
                result = watch.call(time_limits.LARGE_ANGLE, call, 53, angle)
                self.assertEqual(result, (double(value), note))


watch = Stopwatch()
unittest.main()
