{
  "parent": "Harbor",
  "year": {"first": "2026-01-01", "last": "2026-12-31"},
  "deals": [
    {"date": "2026-10-01", "company": "Ferries", "bought": {"Harbor": 350}}
  ],
  "companies": [
    {"name": "Harbor", "profit": 730120, "classes": [{"issued": 1000}]},
    {"name": "Ferries", "profit": 364900, "classes": [{"issued": 1000, "holders": {"Harbor": 400}}]}
  ]
}
