{
  "outdoor": {"temperature_c": 34, "humidity_percent": 100},
  "pupil": {"fresh_air_lps": 3.5},
  "coil": {"rows": 6, "face_area_m2": 0.8, "water_lps": 2.5},
  "rooms": [
    {"name": "1A", "pupils": 30, "max_airflow_lps": 400, "max_reheat_w": 0},
    {"name": "Canteen", "pupils": 60, "max_airflow_lps": 900, "leak_lps": 400, "max_reheat_w": 0}
  ]
}
