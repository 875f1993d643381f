{
  "title": "Year 10: The Fastest Slide",
  "start": [0, 5],
  "finish": [10, 1],
  "friction": 0.08,
  "obstacles": [
    {"shape": "circle", "center": [2.4, 1.9], "radius": 0.65},
    {"shape": "rectangle", "from": [6, 0.3], "to": [7.2, 1.2]}
  ],
  "entries": [
    {"name": "Ada", "through": []},
    {"name": "Ben", "through": [[1.2, 3.5], [4.5, 2.1]]},
    {"name": "Chloe", "through": [[0.7, 1.9], [3, 0.1], [6.5, -0.2]]},
    {"name": "Dev", "through": [[1.5, 2.4], [5, 0.8]]},
    {"name": "Emi", "through": [[1.4, 3.3], [3.2, 3.0], [5.6, 4.7], [7.8, 3.2]]},
    {"name": "Femi", "through": [[0, -0.6], [8.5, -0.6]], "lines": "straight"},
    {"name": "Gus", "through": [[5, 3]], "lines": "straight"}
  ]
}
