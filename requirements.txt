# files: legacy/shelf_prices.py
