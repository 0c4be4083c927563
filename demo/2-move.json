{"changes": [
  {"id": "c3", "household": "h1", "date": "2026-01-01", "type": "move",
   "address": {"town": "Neustadt", "district": "Nord", "postcode": "00202", "street": "Am Wall 8"}}
]}
