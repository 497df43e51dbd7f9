{
  "parent": "P",
  "companies": [
    {"name": "P", "profit": 0, "classes": [{"issued": 1000}]},
    {"name": "A", "profit": -2000, "classes": [{"issued": 100, "holders": {"P": 60, "B": 21, "C": 19}}]},
    {"name": "B", "profit": 0, "classes": [{"issued": 10, "holders": {"A": 10}}]},
    {"name": "C", "profit": 0, "classes": [{"issued": 10, "holders": {"A": 10}}]},
    {"name": "D", "profit": 3000, "classes": [{"issued": 10, "holders": {"P": 5}}]}
  ]
}
