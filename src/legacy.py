"""The Python side of legacy.stet. It only converts values for shelf_prices."""

import sys
from fractions import Fraction

import shelf_prices
from stet import Measure, OldLabel, Place, Span

# An exact unit price has as many digits as the title gives it.
sys.set_int_max_str_digits(0)

PER = {Measure.weight: "kg", Measure.volume: "L", Measure.pieces: "piece"}
MEASURE = {per: measure for measure, per in PER.items()}


def byte_span(title, start, end):
    """Python counts characters, and Stet counts bytes."""
    return Span(len(title[:start].encode()), len(title[:end].encode()))


def old_label(title, dollars, quantity, position):
    spans = [byte_span(title, *span) for span in quantity.spans] if quantity else []
    if position is None:
        return OldLabel(spans, None, None)

    text = shelf_prices.format_unit_price(shelf_prices.unit_price(dollars, quantity), quantity.per)
    return OldLabel(spans, text, Place(MEASURE[quantity.per], position))


def old_labels(offers):
    read = [(float(price), shelf_prices.read_quantity(title)) for title, price in offers]
    positions = shelf_prices.positions(read)
    return [
        old_label(title, dollars, quantity, position)
        for (title, _), (dollars, quantity), position in zip(offers, read, positions, strict=True)
    ]


def format_prices(prices):
    return [shelf_prices.format_price(Fraction(price)) for price in prices]


def format_unit_price(price):
    dollars = Fraction(price.dollars.numerator, price.dollars.denominator)
    return shelf_prices.format_unit_price(dollars, PER[price.measure])


def format_unit_prices(prices):
    return [None if price is None else format_unit_price(price) for price in prices]
