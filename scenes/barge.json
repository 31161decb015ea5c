{
  "name": "Barge",
  "hull": { "outline": "M 0 0 H 10 V 4 Q 10 6 8 6 H 2 Q 0 6 0 4 Z", "beam": 10, "length": 30, "tonnes": 600 },
  "masts": [{ "height": 25, "tonnes": 10 }],
  "weights": [{ "name": "ballast", "tonnes": 400, "y": 1, "width": 6 }],
  "crates": [{ "name": "records", "tonnes": 1, "x": 2 }],
  "swell": { "height": 4, "period": 8 }
}
