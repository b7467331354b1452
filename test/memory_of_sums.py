#!/usr/bin/env python3
"""Measures the heap that sums take, across gaps from narrow to nearly the widest.

The claims bound the numbers that a sum works on, but not each allocation. A sum that filled one of
the middle gaps would still give the right answer, so no test of answers would notice.
"""
from support.cost_report import measure

CALLS = ["far.add(near)", "near.add(far)", "far.sub(near)", "near.sub(far)",
         "near.mul_add(near.neg(), far)", "far.mul_add(near, near)", "near.mul_add(far, near)",
         "Float.total([near, far, near])", "Float.total([far, near.neg(), near.neg()])",
         "Float.total([far, near, far.neg()])", "Float.total([near, far, near.neg()])"]
PRECISIONS = [1, 200, 100_000]
GAPS = [0, 100, 1 << 16, 1 << 20, 1 << 24, 1 << 28, 1 << 59]

# Single bits, spread evenly over the gap. A total that filled every space narrower than its
# precision would take that precision for each of them.
RUNGS = 1000
LADDER = (f"Float.total(List.filled_by({RUNGS}, n => "
          f"Float.from_parts(Integer.from_int(1), gap / {RUNGS} * n, 1).value), near.precision)")


def peak_bytes(call, bits):
    """Returns the most heap that the call and its operands hold, at each gap."""
    line = "; ".join([
        f"ones = Integer.from_int(1).shl({bits}).sub_int(1)",
        f"near = Float.from_parts(ones, 0, {bits}).value",
        f"gap = each{tuple(GAPS)}",
        f"far = Float.from_parts(ones, gap, {bits}).value",
        f"{call}.value.precision == {bits}",
    ])
    [costs] = measure([line])
    return [cost.heap for cost in costs]


for call in CALLS:
    for bits in PRECISIONS:
        for gap, peak in zip(GAPS, peak_bytes(call, bits), strict=True):
            assert peak <= 2 * bits + 500, f"{call} took {peak} bytes at {bits} bits, {gap} apart"

for bits in PRECISIONS:
    for gap, peak in zip(GAPS, peak_bytes(LADDER, bits), strict=True):
        assert peak <= 2 * bits + 150 * RUNGS, f"{peak} bytes at {bits} bits, over {gap} places"
