{
  "j1": { "min": -170000, "max": 170000, "margin": 5000 },
  "j2": { "min": -100000, "max": 135000, "margin": 5000 },
  "j3": { "min": -120000, "max": 155000, "margin": 5000 },
  "j4": { "min": -185000, "max": 185000, "margin": 10000 },
  "j5": { "min": -120000, "max": 120000, "margin": 5000 },
  "j6": { "min": -350000, "max": 350000, "margin": 10000 },
  "flip_band": 3000
}
