import ./helpers/puzzles { book_ids, fresh_ids }

// Players' saves are under these keys.
test "each puzzle has a key of its own, which is also none that the book used to have" {
  keys = Chapter.all.flat_map(chapter => fresh_ids(chapter)).map(id => id.save_key())
  expect keys == List.filled_by(4000, i => 1000 + i).filter(key => key % 1000 != 0)
  expect book_ids().all(id => id.save_key() < 1000)
}
