{"changes": [
  {"id": "c1", "household": "h1", "date": "2019-04-01", "type": "register",
   "address": {"town": "Altdorf", "postcode": "00101", "street": "Lindenweg 3"},
   "details": {"name": "Mustermann", "members": "4", "children": "2", "religion": "ev"}},
  {"id": "c2", "household": "h1", "date": "2099-01-01", "type": "deregister"}
]}
