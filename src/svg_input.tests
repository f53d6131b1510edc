const triangle = "M0 8 L2 0 L4 8"

test "a path that a style sheet stretches is refused" {
  expect only_path(
    "<svg><style>path \{ transform: scale(3, 1) }</style><path d='{triangle}'/></svg>"
  ) fails Problem.transformed
}

test "so is one that's stretched by the scale property" {
  expect only_path("<svg><path style='scale: 3 1' d='{triangle}'/></svg>") fails Problem.transformed
}
