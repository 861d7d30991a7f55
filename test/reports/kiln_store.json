{
  "outdoor": {"temperature_c": 30, "humidity_percent": 78},
  "pupil": {"fresh_air_lps": 5},
  "coil": {"rows": 4, "face_area_m2": 0.8, "water_lps": 2},
  "rooms": [
    {"name": "Kiln store", "pupils": 0, "max_airflow_lps": 20, "heat_w": 3000},
    {"name": "Music", "pupils": 24, "max_airflow_lps": 400, "heat_w": 300, "leak_lps": 30}
  ],
  "periods": [
    {"name": "Rehearsal", "hours": 3, "rooms": [{"name": "Kiln store", "shut": true}]}
  ]
}
