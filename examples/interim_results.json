{
  "parent": "Harbor",
  "year": {"first": "2026-01-01", "last": "2026-12-31"},
  "companies": [
    {"name": "Harbor", "profit": 730000, "classes": [{"issued": 1000}]},
    {"name": "Mills", "profit": 215000, "profit_to": {"2026-06-30": -43000}, "classes": [
      {"issued": 1000, "holders": {"Harbor": 800}}
    ]},
    {"name": "Foods", "profit": 86000, "profit_to": {"2026-09-30": 60000, "2026-03-31": 10000}, "classes": [
      {"issued": 1000, "holders": {"Mills": 700}}
    ]}
  ],
  "deals": [
    {"date": "2026-07-01", "company": "Mills", "bought": {"Foods": 200}}
  ]
}
