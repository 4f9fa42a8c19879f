{
  "specs": {
    "cpu": {"ranked": ["i3", "i5", "i7"]},
    "ram_gb": "at_least",
    "weight_kg": "at_most",
    "keyboard": "same"
  },
  "early_return": {"rent_percent": 60, "fee": 25},
  "buyout": {"rent_percent": 90, "fee": 50},
  "substitutes": {"accepted": "owned_or_leased", "fee": 35, "may_be_damaged": true},
  "damage": {
    "charges": {"scratches": 0, "dent": 45, "screen": 220, "dead_board": 480},
    "refused": ["liquid"]
  },
  "lost_may_stay_rented": true
}
