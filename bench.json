{
  "travel_min_um": 0,
  "travel_max_um": 2000000,
  "clearance_um": 5000,
  "lenses": [
    { "name": "objective", "focal_length_um": 300000, "width_um": 40000, "park_um": 100000 },
    { "name": "eyepiece", "focal_length_um": 50000, "width_um": 30000, "park_um": 200000 }
  ]
}
