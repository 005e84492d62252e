import ./catalog { Retirement }
import ./helpers { ada, bank_of, bo, brief_for, graphs, ines, march, sql, variant }

const questions = [
  variant(1, 1, [graphs]),
  variant(2, 1, [graphs, sql]),
  variant(3, 2, [graphs]),
  variant(4, 2, [graphs], difficulty: 3),
]

fn counts(bank: Bank) -> List<Int> { shelves(bank, in_stock(bank)).map(shelf => shelf.families) }

test "stock counts each family once, and only if it can be asked" {
  var bank = bank_of(questions)
  expect counts(bank) == [1, 2, 0, 0, 1, 0, 0, 0, 0]
  bank.set_training([QuestionId(3)], ines, false)
  bank.retire([QuestionId(2)], Retirement { reason: :flawed, at: march(2) }, Map())
  expect counts(bank) == [1, 1, 0, 0, 0, 0, 0, 0, 0]
}

test "a shelf thins only when a family's last variant on it goes" {
  bank = bank_of(questions)
  no_sql = Shelf { skill: sql, band: :medium, families: 0, target: 2 }
  one_graphs = Shelf { skill: graphs, band: :medium, families: 1, target: 2 }
  expect thinned_by(bank, [QuestionId(1)]).is_empty()
  expect thinned_by(bank, [QuestionId(2)]) == [no_sql]
  expect thinned_by(bank, [QuestionId(1), QuestionId(2)]) == [one_graphs, no_sql]
  expect one_graphs.is_short() and not Shelf { ..one_graphs, families: 2 }.is_short()
}

test "what's left for a candidate leaves out the families that they've met, and nobody else's" {
  var bank = bank_of(questions)
  _ = bank.record(march(2), brief_for(ada, [graphs]), [QuestionId(1)], march(3))
  expect left_for(bank, ada).map(shelf => shelf.families) == [1, 1, 0, 0, 0, 0, 0, 0, 0]
  expect left_for(bank, bo).map(shelf => shelf.families) == [1, 2, 0, 0, 1, 0, 0, 0, 0]
}
