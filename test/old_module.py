#!/usr/bin/env python3
"""Pins what the old module does, including the mistakes that the command is there to show."""

import sys
import unittest
from fractions import Fraction
from pathlib import Path

sys.dont_write_bytecode = True
sys.path.insert(0, str(Path(__file__).resolve().parent.parent / "legacy"))

from shelf_prices import format_price, format_unit_price, positions, read_quantity


class OldModule(unittest.TestCase):
    def test_prices(self):
        self.assertEqual(format_price(1234.5), "$1,234.50")
        self.assertEqual(format_price(Fraction(1005, 1000)), "$1.01")

    def test_unit_prices(self):
        self.assertEqual(format_unit_price(2.5, "kg"), "$2.50/kg")
        self.assertEqual(format_unit_price(0.0994, "piece"), "9.9¢ each")
        self.assertEqual(format_unit_price(0.0996, "L"), "$0.10/L")

    def test_the_first_number_is_the_quantity(self):
        self.assertEqual(read_quantity("Rice 2 KG"), (2, "kg", [(5, 6), (7, 9)]))
        self.assertEqual(read_quantity("Cola 6 x 330ml"), (0.006, "L", [(5, 6), (12, 14)]))
        self.assertEqual(read_quantity("No. 4 filters, 100 ct"), (4, "piece", [(4, 5)]))
        self.assertIsNone(read_quantity("Bananas"))

    def test_positions(self):
        offers = [(4, "2kg"), (2, "1kg"), (9, "1 L"), (1, "0% fat 1kg"), (1, "1kg")]
        read = [(dollars, read_quantity(title)) for dollars, title in offers]
        self.assertEqual(positions(read), [2, 3, 1, None, 1])


unittest.main()
