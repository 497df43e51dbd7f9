{
  "parent": "Harbor",
  "year": {"first": "2026-01-01", "last": "2026-01-04"},
  "companies": [
    {"name": "Harbor", "profit": 0.02, "classes": [{"issued": 10}]},
    {"name": "Mills", "profit": -0.1, "classes": [{"issued": 10}]},
    {"name": "Foods", "profit": 0.06, "classes": [{"issued": 10, "holders": {"Harbor": 10}}]}
  ],
  "deals": [
    {"date": "2026-01-04", "company": "Mills", "bought": {"Foods": 10}},
    {"date": "2026-01-02", "company": "Foods", "bought": {"Harbor": -5}},
    {"date": "2026-01-04", "company": "Mills", "bought": {"Harbor": -6}},
    {"date": "2026-01-01", "company": "Mills", "bought": {"Harbor": 6}}
  ]
}
