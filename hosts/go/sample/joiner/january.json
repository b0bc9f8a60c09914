{
  "Worker": "Anil Thapa",
  "Timesheet": {
    "Month": "2027-01",
    "CompleteFrom": "2026-12-26",
    "Employment": {"FirstDate": "2027-01-20"},
    "Shifts": [
      {"ClockIn": "2027-01-20 06:00", "ClockOut": "2027-01-20 14:00"},
      {"ClockIn": "2027-01-21 06:00", "ClockOut": "2027-01-21 14:00"},
      {"ClockIn": "2027-01-23 06:00", "ClockOut": "2027-01-23 14:00"},
      {"ClockIn": "2027-01-24 06:00", "ClockOut": "2027-01-24 14:00"},
      {"ClockIn": "2027-01-26 06:00", "ClockOut": "2027-01-26 14:00"},
      {"ClockIn": "2027-01-27 06:00", "ClockOut": "2027-01-27 14:00"},
      {"ClockIn": "2027-01-28 06:00", "ClockOut": "2027-01-28 14:00"},
      {"ClockIn": "2027-01-30 06:00", "ClockOut": "2027-01-30 14:00"},
      {"ClockIn": "2027-01-31 06:00", "ClockOut": "2027-01-31 14:00"}
    ],
    "Holidays": ["2027-01-04", "2027-01-19", "2027-01-25"]
  }
}
