{"changes": [
  {"id": "c4", "household": "h1", "date": "2025-06-01", "type": "update", "details": {"members": "5"}},
  {"id": "c5", "household": "h1", "date": "2025-09-01", "type": "update", "details": {"members": "4"}}
]}
