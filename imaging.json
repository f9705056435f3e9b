{
  "travel_min_um": 0,
  "travel_max_um": 2000000,
  "clearance_um": 5000,
  "object": { "width_um": 20000, "park_um": 0 },
  "lenses": [
    { "name": "a", "focal_length_um": 100000, "width_um": 20000, "park_um": 300000 },
    { "name": "b", "focal_length_um": 200000, "width_um": 20000, "park_um": 850000 }
  ],
  "screen": { "width_um": 10000, "park_um": 1900000 }
}
