import test_tabs { css, open_blank_tab, open_tab, wait }
import ./edition { printed }
import ./helpers/player { answer, solve_first_puzzle }
import ./helpers/saves { saved_as, store_save }
import ./helpers/screen { measure, radius, sketched_radii, solved_radii }

with test_tabs

// The rim's bend is -2 and its radius is 480, so these are 960 divided by 7, 6, 3, 10, 7 and 19.
const true_radii: List<Text> = ["137.143", "160.000", "320.000", "96.000", "137.143", "50.526"]

test "the sketch holds still until the last answer, and then relaxes to true sizes" {
  tab = open_tab("/")
  tab.set_frame_rate(4)
  sketch = sketched_radii(tab)
  answer(tab, "D", "10")
  answer(tab, "E", "7")
  wait(6s)
  expect sketched_radii(tab) == sketch
  answer(tab, "F", "19")
  expect solved_radii(tab, 6) == sketch
  wait(6s)
  expect solved_radii(tab, 6) == true_radii
  bends = tab.texts(css(".bead text")).filter_map(text => text.to_int()).sorted()
  expect bends[..12] == [3, 6, 7, 7, 10, 10, 15, 15, 19, 19, 22, 22]
}

test "every solved puzzle ends up drawn at its true sizes, on the board and on the shelf" {
  set_time_limit(2m)
  tab = open_blank_tab()
  tab.set_frame_rate(1)
  for number in 1..=32 {
    bends = printed(number).true_bends()
    answers = List.filled_by(bends.size, circle => (Int(circle), bends[circle]))
    store_save(tab, [saved_as(printed(number).key(), answers, fields: "")])
    tab.visit("/?puzzle={number}")
    wait(4s)
    sizes = bends.map(bend => 480.0 * F64(-bends[0]) / F64(bend))
    for circle in 1..bends.size {
      expect radius(tab, ".board .bead:nth-of-type({circle}) circle").is_near(sizes[circle], 1e-6)
    }

    tab.click("Puzzles")
    for circle in 1..=3 {
      drawn = radius(tab, ".thumbnail .bead:nth-of-type({circle}) circle")
      expect drawn.is_near(sizes[circle], 1e-6)
    }
  }
}

test "the slider takes over from the animation, and can go back to the sketch" {
  tab = open_tab("/")
  tab.set_frame_rate(4)
  sketch = sketched_radii(tab)
  solve_first_puzzle(tab)
  wait(1s)
  tab.type("How true to scale", "0")
  wait(5s)
  expect solved_radii(tab, 6) == sketch
}

test "with reduced motion, the true picture comes at once, with its colors and its sums" {
  tab = open_blank_tab()
  tab.set_reduced_motion(true)
  tab.visit("/")
  solve_first_puzzle(tab)
  expect solved_radii(tab, 6) == true_radii
  expect tab.is_visible("Solved, with no hints and no slips.")
  expect tab.texts(css(".remainders li")) == ["3", "6", "7", "10", "15", "18", "19", "22"]
  sevens = tab.texts(css(".bead .tone-2 + text")).filter_map(text => text.to_int())
  expect sevens.has(31) and sevens.all(bend => bend % 24 == 7)
  expect tab.texts(css(".remainders .tone-2")) == ["7"]
  expect tab.texts(css(".identity")) == ["(−2 + 3 + 6 + 7)² = 196", "2 × (4 + 9 + 36 + 49) = 196"]
}

test "a wrong answer is one slip however often it's pressed, and a typing error is none" {
  tab = open_tab("/")
  answer(tab, "D", "20")
  tab.click("Check")
  answer(tab, "D", "1")
  tab.click("Hint")
  solve_first_puzzle(tab)
  expect tab.is_visible("Solved, with some help and 1 slip.")
}

test "in the true picture, the puzzle's circles still touch the rim, under their own labels" {
  tab = open_tab("/")
  tab.set_frame_rate(4)
  solve_first_puzzle(tab)
  wait(6s)
  for i, bend in [7, 6, 3, 10, 7, 19] {
    bead = ".board .bead:nth-of-type({i + 1})"
    (x, y) = (measure(tab, "{bead} circle", "cx"), measure(tab, "{bead} circle", "cy"))
    size = 960.0 / F64(bend)
    expect x.hypot(y).is_near(480.0 - size, 1e-6)
    expect tab.texts(css("{bead} text")) == ["{bend}"]
    expect measure(tab, "{bead} text", "x") == x
    expect y < measure(tab, "{bead} text", "y") < y + size / 2.0
  }
}
