{
  "parent": "P",
  "companies": [
    {"name": "A", "profit": 1000, "classes": [{"issued": 100, "holders": {"P": 46, "A": 10}}]},
    {"name": "B", "profit": -500, "classes": [{"issued": 100, "holders": {"P": 30, "A": 20}}]},
    {"name": "P", "profit": 2000, "classes": [{"issued": 100, "holders": {"A": 10}}]}
  ]
}
