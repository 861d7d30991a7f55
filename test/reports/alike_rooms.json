{
  "outdoor": {"temperature_c": 31, "humidity_percent": 75},
  "pupil": {"fresh_air_lps": 8},
  "coil": {"rows": 5, "face_area_m2": 0.8, "water_lps": 2.5},
  "rooms": [
    {"name": "3C", "pupils": 30, "max_airflow_lps": 800, "heat_w": 4000},
    {"name": "3A", "pupils": 30, "max_airflow_lps": 800, "heat_w": 4000},
    {"name": "3E", "pupils": 30, "max_airflow_lps": 800, "heat_w": 4000},
    {"name": "3B", "pupils": 30, "max_airflow_lps": 800, "heat_w": 4000},
    {"name": "3D", "pupils": 30, "max_airflow_lps": 800, "heat_w": 4000}
  ]
}
