test "a step goes from yellow through orange to red as more of it shows" {
  all = anatomy.spots.size
  expect [0, 1, all / 2, all].map(color_for) == [
    Color { red: 92, green: 225, blue: 200 },
    Color { red: 255, green: 236, blue: 130 },
    Color { red: 255, green: 143, blue: 95 },
    Color { red: 255, green: 50, blue: 60 },
  ]
}
