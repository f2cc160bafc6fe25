{"visa": [
  {"date": "2027-01-04", "amount": 450, "merchant": "Corner Cafe", "status": "posted"},
  {"date": "2027-01-04", "amount": 450, "merchant": "Corner Cafe", "status": "posted"},
  {"date": "2027-01-06", "amount": 2400, "merchant": "Luigi's Trattoria", "status": "posted"},
  {"date": "2027-01-06", "amount": 4510, "merchant": "Fuel Stop 12", "status": "posted"}
]}
