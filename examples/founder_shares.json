{
  "parent": "Harbor",
  "year": {"first": "2027-04-01", "last": "2028-03-31"},
  "companies": [
    {"name": "Harbor", "profit": 0, "classes": [{"issued": 1000}]},
    {"name": "Shops", "profit": 36600, "classes": [
      {"issued": 100, "holders": {"Harbor": 60}},
      {"name": "founder", "issued": 1, "votes_per_share": 10}
    ]},
    {"name": "Kiosks", "profit": -1000, "classes": [{"issued": 100, "holders": {"Shops": 75}}]}
  ],
  "deals": [
    {"date": "2028-03-01", "company": "Shops", "class": "founder", "new_shares": -1},
    {"date": "2028-02-01", "company": "Shops", "class": "founder", "new_shares": 1}
  ]
}
