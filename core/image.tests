test "an image needs one byte for each pixel" {
  expect Image.new(2, 3, List.filled(6, u8(0))) succeeds
  expect Image.new(0, 3, []) succeeds
  expect Image.new(2, 3, List.filled(each(0, 5, 7, 18), u8(0))) fails WrongPixelCount { .. }
}

test "a size whose area would wrap around to the pixel count is refused" {
  expect Image.new(1 << 32, 1 << 32, []) fails WrongPixelCount { .. }
}

expect "{WrongPixelCount { width: 2, height: 3, pixel_count: 5 }}"
  == "5 pixels don't make a 2x3 image"

test "rows run from the top" {
  image = Image.new(3, 2, [1, 2, 3, 4, 5, 6])
  expect image.row(1, 1, 2) == [5, 6]
}

test "a rectangle is cut out row by row" {
  image = Image.new(3, 3, [1, 2, 3, 4, 5, 6, 7, 8, 9])
  expect cut_out(image, Rect { left: 1, top: 1, width: 2, height: 2 }).pixels == [5, 6, 8, 9]
}

test "a window shrinks to fit a small image" {
  expect Grid.new(100, 8) == Grid { window_width: 8, window_height: 8, across: 93, down: 1 }
  expect Grid.new(3, 20) == Grid { window_width: 3, window_height: 8, across: 1, down: 13 }
  expect Grid.new(1, 1) == Grid { window_width: 1, window_height: 1, across: 1, down: 1 }
}

test "the bands take in each row of windows once" {
  for height in 1..=500 {
    grid = Grid.new(1, height)
    var next = 0
    for number in 0..grid.band_count() {
      expect grid.band(number).top == next
      next += grid.band(number).rows
    }

    expect next == grid.down
  }
}
