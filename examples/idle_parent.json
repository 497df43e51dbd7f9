{
  "parent": "P",
  "year": {"first": "2026-01-01", "last": "2026-12-31"},
  "deals": [
    {"date": "2026-07-01", "company": "A", "bought": {"P": 60}}
  ],
  "companies": [
    {"name": "P", "profit": 0, "classes": [{"issued": 1000}]},
    {"name": "A", "profit": 2850, "profit_to": {"2026-06-30": 1400}, "classes": [{"issued": 100, "holders": {"P": 40}}]}
  ]
}
