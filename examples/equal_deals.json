{
  "parent": "P",
  "year": {"first": "2026-01-01", "last": "2026-12-31"},
  "companies": [
    {"name": "P", "profit": 0, "classes": [{"issued": 1000}]},
    {"name": "A", "profit": 3650, "classes": [{"issued": 100, "holders": {"P": 40}}]}
  ],
  "deals": [
    {"date": "2026-07-01", "company": "A", "bought": {"P": 10}},
    {"date": "2026-07-01", "company": "A", "bought": {"P": 10}}
  ]
}
