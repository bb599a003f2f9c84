{
  "space": {"typed_as": " ", "width": {"units": 250}},
  "A": {
    "typed_as": "A",
    "width": {"units": 600},
    "outline": {"left": 10, "bottom": 0, "right": 590, "top": 700},
    "anchors": {"top": {"x": 300, "y": 700}}
  },
  "acute": {
    "width": {"units": 0},
    "outline": {"left": 20, "bottom": 530, "right": 160, "top": 680},
    "anchors": {"_top": {"x": 55, "y": 500}}
  },
  "circumflex": {
    "width": {"units": 0},
    "outline": {"left": 0, "bottom": 530, "right": 200, "top": 650},
    "anchors": {"_top": {"x": 100, "y": 500}, "top": {"x": 100, "y": 650}}
  },
  "Acircumflex": {
    "typed_as": "Â",
    "width": {"from": "A"},
    "parts": [
      {"character": "A"},
      {"character": "circumflex", "place": {"attach": {"anchor": "_top", "to_part": 0, "to_anchor": "top"}}}
    ]
  },
  "Acircumflexacute": {
    "typed_as": "Ấ",
    "width": {"from": "Acircumflex"},
    "parts": [
      {"character": "Acircumflex"},
      {"character": "acute", "place": {"attach": {"anchor": "_top", "to_part": 0, "to_anchor": "top"}}}
    ]
  }
}
