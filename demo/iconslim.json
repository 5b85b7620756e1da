{
  "themes": {
    "light": {},
    "dark": {"parents": ["light"]},
    "contrast": {"parents": ["dark"], "optional": true}
  },
  "names": ["brush", "clear", "edit", "edit-text", "eraser"],
  "sizes": [16, 32],
  "scales": [1, 2],
  "folders": [
    {"path": "16x16", "size": 16},
    {"path": "16x16@2x", "size": 16, "scale": 2},
    {"path": "32x32", "size": 32},
    {"path": "scalable"}
  ],
  "extensions": ["png", "svg"],
  "order": ["size", "name", "theme"]
}
