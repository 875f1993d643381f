{
  "title": "Friday's race",
  "start": [0, 5],
  "finish": [10, 1],
  "friction": 0.1,
  "wobble": 0.05,
  "obstacles": [
    {"shape": "circle", "center": [2.4, 1.9], "radius": 0.65},
    {"shape": "rectangle", "from": [6, -6], "to": [7.2, 0.4]}
  ],
  "entries": [{"name": "Ramp", "through": []}]
}
