{
  "parent": "P",
  "companies": [
    {"name": "P", "profit": 0, "classes": [{"issued": 1000}]},
    {"name": "YILDIZ", "profit": 1000, "classes": [{"issued": 10, "holders": {"P": 6}}]},
    {"name": "Yıldız", "profit": 1000, "classes": [{"issued": 10, "holders": {"P": 7}}]}
  ]
}
