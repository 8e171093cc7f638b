[
  {"name": "strict", "limit": 16, "punctuation": true, "notes": true, "guides": true},
  {"name": "generous", "limit": 16, "punctuation": false, "notes": false, "guides": false}
]
