{
  "outdoor": {"temperature_c": 30, "humidity_percent": 60},
  "pupil": {"fresh_air_lps": 5},
  "coil": {"rows": 6, "face_area_m2": 0.8, "water_lps": 2.5},
  "rooms": [
    {"name": "Sunny", "pupils": 30, "max_airflow_lps": 900, "heat_w": 7000},
    {"name": "Shaded", "pupils": 30, "max_airflow_lps": 600, "max_reheat_w": 0},
    {"name": "Porch", "pupils": 0, "max_airflow_lps": 60, "leak_lps": 0, "extra_fresh_air_lps": 20, "max_reheat_w": 0, "heat_w": 400}
  ],
  "periods": [
    {"name": "Morning", "hours": 4},
    {"name": "Storm", "hours": 1.5, "outdoor": {"temperature_c": 34, "humidity_percent": 100}, "rooms": [{"name": "Porch", "leak_lps": 40, "heat_w": 0}]}
  ]
}
