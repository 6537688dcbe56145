import ./analysis { analyze }
import ./notebook
import ./order { choose_order }

test "a definition that's dropped because the search gave up is reported" {
  book = notebook.parse("# %% [1]\na = 1\n# %% [3]\na = b = 2\n# %% [2]\na, b\n")
  found = analyze(book)
  choice = choose_order(found.cells, found.given, search_limit: each(0, 10))
  expect choice.order == [0, 2, 1]
  expect problems(book, found, choice).map(problem => "{problem.line}: {problem.message}") == [
    "5: cell [2] reads `b`, but no cell that ran before it defines it, and none above it does",
    "5: cell [2] had `b` from cell [3] at line 3, and the search for an order that keeps that above it took too long",
  ]
}
