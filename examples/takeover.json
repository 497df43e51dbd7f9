{
  "parent": "Harbor",
  "year": {"first": "2026-01-01", "last": "2026-12-31"},
  "companies": [
    {"name": "Harbor", "profit": 730000, "classes": [{"issued": 1000}]},
    {"name": "Ferries", "profit": 365000, "classes": [
      {"issued": 1000, "holders": {"Harbor": 400}}
    ]}
  ],
  "deals": [
    {"date": "2026-10-01", "company": "Ferries", "bought": {"Harbor": 400}}
  ]
}
