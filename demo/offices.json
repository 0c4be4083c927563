{"offices": [
  {"name": "waste-altdorf", "url": "http://127.0.0.1:8471/waste-altdorf",
   "territory": [{"town": "Altdorf"}],
   "fields": ["street", "members"],
   "periods_from": "2025-01-01",
   "with_previous": true,
   "hours": {"open": [{"days": ["mon", "tue", "wed", "thu", "fri", "sat", "sun"],
                       "from": "00:00", "until": "00:00"}]}},

  {"name": "school-neustadt-nord", "url": "http://127.0.0.1:8471/school-neustadt-nord",
   "territory": [{"town": "Neustadt", "district": "Nord"}],
   "fields": ["name", "street", "children"],
   "hours": {"open": [{"days": ["mon", "tue", "wed", "thu", "fri", "sat", "sun"],
                       "from": "00:00", "until": "00:00"}]}},

  {"name": "tax", "url": "http://127.0.0.1:8471/tax",
   "territory": [{"town": "Altdorf"}, {"town": "Neustadt"}],
   "fields": ["name", "town", "street", "religion"],
   "hours": {"open": [{"days": ["mon", "tue", "wed", "thu", "fri"],
                       "from": "08:00", "until": "16:00"}],
             "closed": [{"from": "2027-12-24", "through": "2028-01-02"}]}}
]}
