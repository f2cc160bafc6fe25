{"visa": [
  {"date": "2027-01-04", "amount": 450, "merchant": "Corner Cafe", "status": "posted"},
  {"date": "2027-01-04", "amount": 450, "merchant": "Corner Cafe", "status": "posted"},
  {"date": "2027-01-04", "amount": 2000, "merchant": "TST* LUIGIS", "status": "pending"},
  {"date": "2027-01-04", "amount": 100, "merchant": "FUEL STOP", "status": "pending"}
]}
