{
  "outdoor": {"temperature_c": 31, "humidity_percent": 75},
  "pupil": {"fresh_air_lps": 5},
  "coil": {"rows": 6, "face_area_m2": 0.15, "water_lps": 0.4},
  "rooms": [
    {"name": "Music", "pupils": 24, "max_airflow_lps": 600, "heat_w": 1500, "leak_lps": 20}
  ],
  "periods": [
    {"name": "Lessons", "hours": 6},
    {"name": "Assembly", "hours": 0.2, "rooms": [{"name": "Music", "pupils": 100}]}
  ]
}
