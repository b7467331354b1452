#!/usr/bin/env python3
"""Compares the package with MPFR on random calls, many of them at the ends of the exponent's range.
Many others have an answer that's all but a float or a tie.

Usage: test/mpfr.py [CALLS [SEED]]. It's skipped on a machine that doesn't have MPFR.
"""
import ctypes.util
import os
import random
import struct
import subprocess
import sys
from ctypes import byref, c_double, c_int, c_long, c_size_t, c_void_p, create_string_buffer

from support.package import ANGLE_LIMIT, EXPONENT_LIMIT as LIMIT, build

# In MPFR's order. Its arithmetic has no nearest_away, which only the model tests.
DIRECTIONS = ["nearest_even", "toward_zero", "toward_positive", "toward_negative", "away_from_zero"]

# Each operation's name in MPFR, and how many operands it has.
OPERATIONS = {
    "with_precision": ("set", 1), "add": ("add", 2), "sub": ("sub", 2), "mul": ("mul", 2),
    "div": ("div", 2), "rem": ("fmod", 2), "rem_nearest": ("remainder", 2), "sqrt": ("sqrt", 1),
    "mul_add": ("fma", 3), "pi": ("const_pi", 0), "exp": ("exp", 1), "ln": ("log", 1),
    "pow": ("pow", 2), "sin": ("sin", 1), "cos": ("cos", 1), "tan": ("tan", 1),
    "asin": ("asin", 1), "acos": ("acos", 1), "atan": ("atan", 1), "atan2": ("atan2", 2),
}

INVERSES = {
    "exp": "log", "ln": "exp", "sin": "asin", "cos": "acos", "tan": "atan",
    "asin": "sin", "acos": "cos", "atan": "tan",
}


class Number(ctypes.Structure):
    _fields_ = [("precision", c_long), ("sign", c_int), ("exponent", c_long), ("limbs", c_void_p)]

    def __init__(self, precision):
        mpfr.mpfr_init2(byref(self), c_long(precision))

    def __del__(self):
        mpfr.mpfr_clear(byref(self))

    def read(self, text, base, direction):
        return mpfr.mpfr_strtofr(byref(self), text.encode(), None, base, direction)

    def digits(self, base, count, direction):
        text, top = create_string_buffer(count + 8), c_long()
        mpfr.mpfr_get_str(text, byref(top), base, c_size_t(count), byref(self), direction)
        return text.value.decode().lstrip("-"), top.value

    def prefix(self):
        return "-" if self.sign < 0 else ""

    def __str__(self):
        if mpfr.mpfr_inf_p(byref(self)):
            return self.prefix() + "inf"
        digits, top = self.digits(2, self.precision, 0)
        digits = digits.rstrip("0")
        return self.prefix() + (f"{int(digits, 2)}p{top - len(digits)}" if digits else "0p0")


def note(order):
    return "exact" if order == 0 else "rounded_up" if order > 0 else "rounded_down"


def random_precision():
    return random.choice([
        random.randint(1, 6), 64 * random.randint(1, 4) + random.randint(-2, 2),
        random.randint(1, 300), random.randint(1, random.choice([60, 60, 5000]))])


def random_operand(has_specials=True):
    x = Number(random_precision())
    sign, bits, longest_run = random.choice("+-"), "", random.choice([3, x.precision])
    while len(bits) < x.precision:
        bits += "1" * random.randint(1, longest_run) + "0" * random.randint(1, longest_run)
    center = random.choice(
        [0] * 6 + [LIMIT, -LIMIT, -LIMIT, LIMIT // 2, -LIMIT // 2, 1024, -1074, 60])
    spread = random.choice([1, 1, 4, 70, 600, LIMIT])
    top = max(1 - LIMIT, min(LIMIT, center + random.randint(-spread, spread)))
    is_special = has_specials and random.random() < 0.1
    x.read(sign + (random.choice(["0", "@inf@"]) if is_special else f"0.{bits}e{top}"), 2, 1)
    return x


def apply(name, precision, *operands):
    result = Number(precision)
    getattr(mpfr, "mpfr_" + name)(byref(result), *map(byref, operands), random.choice([2, 3]))
    return result


def whole(number):
    x = Number(max(1, number.bit_length()))
    x.read(str(number), 10, 0)
    return x


def hard_operands(operation, precision):
    """Returns operands whose answer is a float or a tie, or is up to 1,500 bits from one."""
    answer = apply("set", precision + 1, random_operand(has_specials=False))
    bits = precision + random.randint(1, 1500)
    if operation == "pow" and random.random() < 0.5:
        halvings, root = random.randint(0, 3), whole(random.getrandbits(precision // 3 + 2))
        base = apply("pow", 8 * root.precision, root, whole(1 << halvings))
        return [base, apply("div", 4, whole(random.randint(-5, 9)), whole(1 << halvings))]
    if operation == "pow" and random.random() < 0.5:
        halves = random.choice([-1, 1]) * random.randint(1, 1 << random.randint(0, 18))
        size = apply("abs", answer.precision, answer)
        base = apply("pow", bits, size, apply("div", bits + 64, whole(2), whole(halves)))
        return [base, apply("div", 20, whole(halves), whole(2))]
    if operation == "pow":
        base = apply("abs", random_precision(), random_operand(has_specials=False))
        return [base, apply("div", bits, *(apply("log", bits, x) for x in (answer, base)))]
    if operation in ("asin", "acos", "atan", "atan2") and answer.exponent > 2:
        answer.exponent = 1
    if operation == "atan2":
        return [apply("sin", bits, answer), apply("cos", bits, answer)]
    return [apply(INVERSES[operation], bits, answer)]


def random_list():
    """Returns values to total. Some cancel others, wholly or in part."""
    values = [random_operand(random.random() < 0.3) for _ in range(random.randint(0, 8))]
    for x in random.sample(values, random.randint(0, len(values))):
        values.append(apply("neg", random.choice([x.precision, random_precision()]), x))
    return random.sample(values, len(values))


def random_call(operations, precision):
    """Returns a line for the driver, and MPFR's answer to it."""
    operation = random.choice(operations)
    result, direction = Number(precision), random.randrange(len(DIRECTIONS))
    start = f"{operation} {result.precision} {DIRECTIONS[direction]}"
    if operation == "parse":
        last_ten = 347063955532709821  # The first power of ten above 2^LIMIT.
        tens = random.choice([0, 400, last_ten, random.randrange(LIMIT)]) * random.choice([1, -1])
        text = f"{random.choice('+-')}.{random.getrandbits(random_precision())}"
        text += f"e{tens + random.randint(-2, 2)}"
        order = result.read(text, 10, direction)
        return f"{start} {text}", f"{result} {note(order)}"
    if operation == "to_decimal":
        x = random_operand(has_specials=False)
        chosen, up, down = (x.digits(10, result.precision, each) for each in (direction, 2, 3))
        digits, top = chosen
        text = f"{x.prefix()}{digits[0]}.{digits[1:]}".rstrip(".") + f"e{top - 1}"
        return f"{start} {x}/{x.precision}", f"{text} {note((chosen == up) - (chosen == down))}"
    if operation == "to_f64":
        x = random_operand()
        number = mpfr.mpfr_get_d(byref(x), direction)
        [bits] = struct.unpack("Q", struct.pack("d", number))
        order = -mpfr.mpfr_cmp_d(byref(x), c_double(number))
        return f"{start} {x}/{x.precision}", f"{bits} {note(order)}"
    if operation == "total":
        values = random_list()
        pointers = (c_void_p * len(values))(*map(ctypes.addressof, values))
        order = mpfr.mpfr_sum(byref(result), pointers, c_long(len(values)), direction)
        line = start + "".join(f" {x}/{x.precision}" for x in values)
        return line, "undefined" if mpfr.mpfr_nan_p(byref(result)) else f"{result} {note(order)}"
    name, count = OPERATIONS[operation]
    operands = [random_operand() for _ in range(count)]
    if operation in (*INVERSES, "pow", "atan2") and random.random() < 0.4:
        hard = hard_operands(operation, result.precision)
        operands = operands if any(mpfr.mpfr_nan_p(byref(x)) for x in hard) else hard
    line = start + "".join(f" {x}/{x.precision}" for x in operands)

    # MPFR gives a zero or an infinity a very low exponent.
    if operation in ("sin", "cos", "tan") and operands[0].exponent > ANGLE_LIMIT:
        return line, "refused"
    order = getattr(mpfr, "mpfr_" + name)(byref(result), *map(byref, operands), direction)
    return line, "undefined" if mpfr.mpfr_nan_p(byref(result)) else f"{result} {note(order)}"


def main(count=63_000, seed=1):
    random.seed(seed)
    operations = [*OPERATIONS, "parse", "to_decimal", "to_f64", "total"]
    calls = [random_call(operations, random_precision()) for _ in range(count)]

    # From 4,000 bits up, series are summed in pieces.
    for _ in range(count // 40):
        calls.append(random_call([*INVERSES, "pow", "atan2"], random.randint(3800, 20_000)))
    lines = "".join(line + "\n" for line, _ in calls)
    answers = subprocess.check_output([build("driver")], input=lines, text=True).splitlines()
    wrong = [(*call, got) for call, got in zip(calls, answers, strict=True) if got != call[1]]
    for line, expected, got in wrong[:5]:
        print(f"{line}\n  MPFR:     {expected}\n  anyfloat: {got}")
    print(f"{len(wrong)} of {len(calls)} answers differ from MPFR's")
    return 1 if wrong else 0


library = ctypes.util.find_library("mpfr")
if library is None:
    with open(os.environ.get("SKIP_FILE", "/dev/stderr"), "w") as skip:
        skip.write("MPFR isn't installed\n")
    sys.exit(0)

sys.set_int_max_str_digits(0)
mpfr = ctypes.CDLL(library)
mpfr.mpfr_get_d.restype = c_double
mpfr.mpfr_set_emin(c_long(1 - LIMIT))
mpfr.mpfr_set_emax(c_long(LIMIT))
sys.exit(main(*map(int, sys.argv[1:])))
