import ../rules/fixtures { at }

expect line([at(0, 0), at(1, 0), at(2, 0), at(2, 1)], 0) == "M20 20L88 20Q100 20 100 32L100 60"
expect line([at(1, 2)], 4) == "M64 104L64 104" and line([], 0) == ""
expect broken_line([at(0, 0), at(1, 0), at(3, 0)]) == "M20 20L60 20M140 20L140 20"

expect List.filled_by(lane_count, lane => lane_offset(lane))
  == [-9, -6, -3, 0, 3, 6, 9, 12, 15, 18, -15, -12]

expect tiles([at(1, 2)]) == "M40 80h40v40h-40z"

test "an outline leaves out the edge between two squares" {
  expect outline([at(0, 0), at(1, 0)]) == "M0 40h40M0 0v40M0 0h40M80 0v40M40 40h40M40 0h40"
}

test "a name is wrapped, and then cut short" {
  expect name_lines("Deck oven", 9) == ["Deck oven"]
  expect name_lines("Almond grinder", 9) == ["Almond", "grinder"]
  expect name_lines("Crème brûlée torch bench", 9) == ["Crème", "brûlée t…"]
}
