"""The marketplace's older module for unit prices.

Its formatting is still in use. Its reading of titles is kept, mistakes and all, to show what the
homepage looked like before.
"""

import math
import re
from collections import namedtuple

# What each unit is priced by, and how much of that it is.
UNITS = {
    "g": ("kg", 0.001),
    "kg": ("kg", 1.0),
    "oz": ("kg", 0.02835),
    "lb": ("kg", 0.4536),
    "ml": ("L", 0.001),
    "cl": ("L", 0.01),
    "l": ("L", 1.0),
    "liter": ("L", 1.0),
    "litre": ("L", 1.0),
    "fl oz": ("L", 0.02957),
    "gal": ("L", 3.785),
    "gallon": ("L", 3.785),
}

NUMBER = re.compile(r"[0-9]+(?:\.[0-9]+)?")
UNIT = re.compile(r"[0-9] ?((%s)s?)\b" % "|".join(UNITS), re.IGNORECASE | re.ASCII)

# `spans` has the start and end of the number in the title, and of the unit if there is one.
Quantity = namedtuple("Quantity", "amount per spans")


def format_price(dollars):
    """Formats an amount as in $1,234.50. Half a cent rounds up."""
    cents = int((dollars * 200 + 1) // 2)
    return f"${cents // 100:,}.{cents % 100:02}"


def format_unit_price(dollars, per):
    """Formats a price per "kg", "L" or "piece". Below ten cents, it shows tenths of a cent."""
    mills = int((dollars * 2000 + 1) // 2)
    price = f"{mills // 10}.{mills % 10}¢" if mills < 100 else format_price(dollars)
    return f"{price} each" if per == "piece" else f"{price}/{per}"


def read_quantity(title):
    """Takes the first number as the quantity, in the first unit that follows any number."""
    number = NUMBER.search(title)
    if not number:
        return None

    unit = UNIT.search(title)
    if not unit:
        return Quantity(float(number[0]), "piece", [number.span()])

    per, size = UNITS[unit[2].lower()]
    return Quantity(float(number[0]) * size, per, [number.span(), unit.span(1)])


def unit_price(dollars, quantity):
    """Returns None if there's no quantity to divide by, as in "0% fat yogurt"."""
    if quantity is None or math.isclose(quantity.amount, 0, abs_tol=1e-12):
        return None
    return dollars / quantity.amount


def positions(offers):
    """Gives each (dollars, quantity) its position from 1 among those priced by the same unit.

    Equal unit prices stay in the catalog's order. An offer with no unit price gets None.
    """
    shelves = {}
    for index, (dollars, quantity) in enumerate(offers):
        price = unit_price(dollars, quantity)
        if price is not None:
            shelves.setdefault(quantity.per, []).append((price, index))

    found = [None] * len(offers)
    for shelf in shelves.values():
        for position, (_, index) in enumerate(sorted(shelf), start=1):
            found[index] = position
    return found
