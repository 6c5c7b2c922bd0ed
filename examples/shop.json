{
  "fixtures": [
    {"name": "database", "setup_ms": 8000},
    {"name": "browser", "setup_ms": 5000}
  ],
  "tests": [
    {"name": "orders/create", "timings_ms": [2100, 1900, 2000], "fixtures": ["database"]},
    {"name": "orders/cancel", "timings_ms": [1500], "fixtures": ["database"]},
    {"name": "stock/count", "timings_ms": [3000, 2900, 41000], "fixtures": ["database"]},
    {"name": "pages/home", "timings_ms": [2500], "fixtures": ["browser"]},
    {"name": "pages/search", "fixtures": ["browser"]},
    {"name": "prices/tax", "timings_ms": [4000, 4200]},
    {"name": "prices/rounding", "timings_ms": [700]}
  ],
  "chains": [["orders/create", "orders/cancel"]]
}
