import json
import ./helpers { graphs, ines, jon, march, variant }

const maze = variant(1, 1, [graphs])

fn with_maze() -> Catalog {
  var catalog = Catalog()
  _ = catalog.family_named("Mazes")
  catalog.save(maze, [ines], march(1))
  catalog
}

test "a family is found by its name, however that's typed" {
  var catalog = with_maze()
  expect catalog.family_named(" mazes") == FamilyId(1)
  expect catalog.family_named("Joins") == FamilyId(2)
  expect catalog.family_named(" ") fails :no_family
}

test "each wording is kept with the time until which it was used" {
  var catalog = with_maze()
  catalog.save(Question { ..maze, wording: "Second" }, [ines], march(5))
  catalog.save(Question { ..maze, wording: "Second", minutes: 25 }, [ines], march(7))
  catalog.save(Question { ..maze, wording: "Third" }, [ines], march(9))
  entry = catalog.entries[maze.id]
  expect entry.earlier.size == 2
  wordings = [4, 5, 8, 9].map(day => entry.as_worded_at(march(day)).wording)
  expect wordings == ["Wording 1", "Second", "Second", "Third"]
}

test "a question has to be complete" {
  var catalog = with_maze()
  expect catalog.save(Question { ..maze, title: " " }, [], march(2)) fails :no_title
  expect catalog.save(Question { ..maze, wording: "" }, [], march(2)) fails :no_wording
  expect catalog.save(Question { ..maze, skills: [] }, [], march(2)) fails :no_skills
}

test "a question can be asked by those who are trained on it, until it's retired" {
  var catalog = with_maze()
  catalog.set_training([maze.id], jon, true)
  catalog.set_training([maze.id], ines, false)
  expect [ines, jon].filter(who => catalog.entries[maze.id].can_be_asked_by(who)) == [jon]
  catalog.set_retirement([maze.id], Retirement { reason: :leaked, at: march(2) })
  expect not catalog.entries[maze.id].can_be_asked_by(jon)
}

test "a saved catalog isn't read if the next question's or family's id is taken" {
  saved = json.encode(with_maze())
  expect json.try_decode<Catalog>(saved) == with_maze()
  edited = each(
    saved.replace(`"entries":[[1,`, `"entries":[[2,`).replace(`"id":1`, `"id":2`),
    saved.replace(`"families":[[1,`, `"families":[[2,`).replace(`"family":1`, `"family":2`),
  )
  expect json.try_decode<Catalog>(edited) is none
}

test "a new question has to take the next id" {
  var catalog = with_maze()
  expect catalog.save(variant(each(0, 3), 1, [graphs]), [], march(2)) fails :gone
  expect catalog.save(variant(2, 1, [graphs]), [], march(2)) succeeds
}

test "a rewording on a clock that has gone back doesn't change the wording of earlier days" {
  var catalog = with_maze()
  catalog.save(Question { ..maze, wording: "Second" }, [ines], march(9))
  catalog.save(Question { ..maze, wording: "Third" }, [ines], march(5))
  wordings = [4, 8, 9].map(day => catalog.entries[maze.id].as_worded_at(march(day)).wording)
  expect wordings == ["Wording 1", "Wording 1", "Third"]
}

test "a family with no question isn't listed, and its name is free" {
  var catalog = with_maze()
  empty = catalog.family_named("Joins")
  catalog.set_retirement([maze.id], Retirement { reason: :leaked, at: march(2) })
  expect catalog.families_in_use().values() == ["Mazes"]
  expect catalog.rename_family(empty, "Tables") fails :gone
  expect catalog.family_for(:existing(empty)) fails :no_family
  expect catalog.family_named("JOINS") != empty

  catalog.rename_family(maze.family, "Joins")
  expect catalog.family_named("joins") == maze.family
}
