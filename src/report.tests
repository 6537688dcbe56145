import ./analysis { analyze }
import ./choice { choose_order }
import ./notebook

test "a definition that's dropped because the search gave up is reported" {
  book = notebook.parse("# %% [1]\na = 1\n# %% [3]\na = b = 2\n# %% [2]\na, b\n")
  analysis = analyze(book)
  choice = choose_order(analysis.cells, analysis.given, [], search_limit: each(0, 10))
  expect choice.order == [0, 2, 1]
  expect of_result(book, analysis, analysis, choice)
      .map(problem => "{problem.line}: {problem.message}")
    == [
      "5: cell [2] reads `b`, but no cell that ran before it defines it, and none above it does",
      "5: cell [2] had `b` from cell [3] at line 3, and the search for an order that keeps that above it took too long",
    ]
}

test "a rerun cell that the search gave up on is reported, and its read is missing" {
  book = notebook.parse("# %% [1]\na = 1\n# %% [2]\na, b\n# %% [3]\na = b = 2\n")
  analysis = analyze(book, allows_reruns: true)
  choice =
    choose_order(analysis.cells, analysis.given, analysis.reruns(), search_limit: each(0, 10))
  expect choice.order == [0, 1, 2]
  expect of_result(book, analysis, analysis, choice)
      .map(problem => "{problem.line}: {problem.message}")
    == [
      "3: cell [2] reads `b`, but no cell that ran before it defines it, and none above it does",
      "3: cell [2] had `b` from cell [3] at line 5, and the search for an order that keeps that above it took too long",
    ]
}

// The lines that are reported as displaced if the cells are put in `order`.
fn displaced(text: Str, order: [Size]) -> List<Int> {
  book = notebook.parse(text)
  displaced_lines(book, analyze(book), order).map(each => each.line)
}

test "a __future__ import is displaced only by a cell that was below it" {
  text = "# %% [1]\n# %% [md]\n# %% [2]\n'''\na'''; from __future__ import division\n# %% [3]\n"
  expect displaced(text, each([0, 1, 2], [1, 0, 2], [1, 2, 0])).is_empty()
  expect displaced(text, each([0, 2, 1], [2, 0, 1], [2, 1, 0])) == [5]
}

test "a comment is displaced only if it comes from below line 2 to where Python looks" {
  cells = "# %% [2]\na = 1\n# %% [1] coding: a\n# coding: b\n"
  expect displaced(cells, [1, 0]) == [3]
  expect displaced(each("\n", "# Title\n") + cells, [1, 0]) == [4]
  expect displaced(each("b = 1\n", "# coding: utf-8\n", "\n\n") + cells, [1, 0]).is_empty()
  expect displaced("# %% [2]\n# %% [1]\n# encoding: coding\n", [1, 0]) == [3]
  expect displaced("# %% [2]\n# %% [1] coding: a\n", [1, 0]).is_empty()
}
