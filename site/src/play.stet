// The puzzle that's open, and what the player is doing with it.
import ./book { PuzzleNumber }
import ./game { Game }
import ./setter

pub var number: PuzzleNumber = 1

live recipe = book.recipe_for(@number)
live puzzle = setter.make_puzzle(@recipe)
pub live sketch = setter.sketch_pose(@recipe.seed)
pub live game = Game(@puzzle)
