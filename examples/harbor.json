{
  "parent": "Harbor",
  "companies": [
    {"name": "Harbor", "profit": 500000, "classes": [{"issued": 1000}]},
    {"name": "Mills", "profit": 215000, "classes": [
      {"issued": 1000, "holders": {"Harbor": 800, "Foods": 200}}
    ]},
    {"name": "Foods", "profit": 86000, "classes": [{"issued": 1000, "holders": {"Mills": 700}}]},
    {"name": "Shops", "profit": -12000.50, "classes": [
      {"name": "voting", "issued": 100, "holders": {"Foods": 60}},
      {"name": "non-voting", "issued": 100, "votes_per_share": 0, "holders": {"Foods": 20}}
    ]},
    {"name": "Kiosks", "profit": 9000, "classes": [{"issued": 100, "holders": {"Shops": 75}}]},
    {"name": "Ferries", "profit": 40000, "classes": [
      {"name": "ordinary", "issued": 900, "holders": {"Harbor": 600}},
      {"name": "founder", "issued": 100, "votes_per_share": 10}
    ]}
  ]
}
