"""Operands, in the form that tools/driver.stet reads."""
import decimal
import random

MILLION = 1_000_000


def double(number):
    """Returns a Python float as the driver would give it at 53 bits."""
    numerator, denominator = float(number).as_integer_ratio()
    zeros = (numerator & -numerator).bit_length() - 1
    return f"{numerator >> zeros}p{zeros + 1 - denominator.bit_length()}/53"


def random_operand(bits, exponent):
    """Returns a value with that many random bits, from 0.4 to 1 times 2^exponent."""
    digits = random.choice("456789") + "".join(random.choices("0123456789", k=bits // 3))

    # Python takes seconds to write a million-bit int in decimal, but not a Decimal.
    with decimal.localcontext(decimal.Context(prec=bits, Emax=decimal.MAX_EMAX)):
        scaled = decimal.Decimal("0." + digits) * decimal.Decimal(2) ** bits
        return f"{scaled.to_integral_value(decimal.ROUND_DOWN):f}p{exponent - bits}/{bits}"
