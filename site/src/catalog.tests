import ./helpers/puzzles { book_ids, fresh_ids }

test read_fresh {
  "1-1"                    => some(:fresh(:one_equation, 1))
  "3-417"                  => some(:fresh(:two_equations, 417))
  "4-999"                  => some(:fresh(:all_together, 999))
  "0-1"                    => none
  "5-1"                    => none
  "1-0"                    => none
  "1-1000"                 => none
  "3"                      => none
  "x"                      => none
  "1-"                     => none
  "-1-1"                   => none
  "1--1"                   => none
  "1-1-1"                  => none
  "1-1.5"                  => none
  "1-99999999999999999999" => none
}

// Players' saves are under these keys.
test "each puzzle has a key of its own, which is also none that the book used to have" {
  keys = Chapter.all.flat_map(chapter => fresh_ids(chapter)).map(id => id.save_key())
  expect keys == List.filled_by(4000, i => 1000 + i).filter(key => key % 1000 != 0)
  expect book_ids().all(id => id.save_key() < 1000)
}
