{
  "threshold": 5,
  "max_change": 100,
  "colors": [
    { "name": "Level 1", "color": "#202020" },
    { "name": "Level 2", "color": "#2e2e2e" },
    { "name": "Level 3", "color": "#3c3c3c" },
    { "name": "Level 4", "color": "#4b4b4b" },
    { "name": "Level 5", "color": "#5b5b5b" },
    { "name": "Level 6", "color": "#6b6b6b" },
    { "name": "Level 7", "color": "#7b7b7b" },
    { "name": "Level 8", "color": "#8c8c8c" },
    { "name": "Level 9", "color": "#9d9d9d" },
    { "name": "Level 10", "color": "#9d9d9d" }
  ],
  "tell_apart": [
    [
      "Level 1", "Level 2", "Level 3", "Level 4", "Level 5",
      "Level 6", "Level 7", "Level 8", "Level 9", "Level 10"
    ]
  ],
  "vision": [{ "name": "typical vision", "matrix": [[1, 0, 0], [0, 1, 0], [0, 0, 1]] }]
}
