{
  "storage": {
    "pools": [{"name": "family", "size": 20}],
    "accounts": [
      {"name": "ann", "allowance": 100, "private": 60},
      {"name": "bob", "allowance": 50},
      {"name": "cy", "allowance": 30, "private": 10, "pool": "family"}
    ],
    "folders": [
      {"name": "photos", "size": 40, "members": [
        {"account": "ann", "limit": 100, "charged": 40},
        {"account": "bob", "limit": 100}
      ]},
      {"name": "band", "size": 50, "members": [
        {"account": "bob", "limit": 100, "charged": 50},
        {"account": "cy", "limit": 100}
      ]}
    ]
  },
  "uploads": [
    {"id": "thesis", "account": "ann", "size": 25},
    {"id": "film", "account": "bob", "folder": "photos", "size": 50},
    {"id": "song", "account": "bob", "folder": "band", "size": 5}
  ]
}
