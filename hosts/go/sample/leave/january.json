{
  "Worker": "Maria Santos",
  "Timesheet": {
    "Month": "2027-01",
    "CompleteFrom": "2026-12-26",
    "Shifts": [
      {"ClockIn": "2027-01-02 06:00", "ClockOut": "2027-01-02 14:00"},
      {"ClockIn": "2027-01-03 06:00", "ClockOut": "2027-01-03 14:00"},
      {"ClockIn": "2027-01-05 06:00", "ClockOut": "2027-01-05 14:00"},
      {"ClockIn": "2027-01-06 06:00", "ClockOut": "2027-01-06 14:00"},
      {"ClockIn": "2027-01-07 06:00", "ClockOut": "2027-01-07 14:00"},
      {"ClockIn": "2027-01-09 06:00", "ClockOut": "2027-01-09 14:00"},
      {"ClockIn": "2027-01-10 06:00", "ClockOut": "2027-01-10 14:00"},
      {"ClockIn": "2027-01-11 06:00", "ClockOut": "2027-01-11 14:00"},
      {"ClockIn": "2027-01-12 06:00", "ClockOut": "2027-01-12 14:00"},
      {"ClockIn": "2027-01-13 06:00", "ClockOut": "2027-01-13 14:00"},
      {"ClockIn": "2027-01-14 06:00", "ClockOut": "2027-01-14 14:00"},
      {"ClockIn": "2027-01-30 06:00", "ClockOut": "2027-01-30 14:00"},
      {"ClockIn": "2027-01-31 06:00", "ClockOut": "2027-01-31 14:00"}
    ],
    "Holidays": ["2027-01-04", "2027-01-19"],
    "Leave": [
      {
        "Kind": "annual",
        "UsedBefore": 0,
        "Dates": [
          "2027-01-16", "2027-01-17", "2027-01-18", "2027-01-19", "2027-01-20",
          "2027-01-21", "2027-01-22", "2027-01-23", "2027-01-24", "2027-01-25",
          "2027-01-26", "2027-01-27", "2027-01-28"
        ]
      }
    ],
    "Deductions": [{"Category": "advance", "Amount": 50000}]
  }
}
