import json
import test_tabs { css, open_tab }
import ../rules/bank { Bank }
import ../rules/directory { Skill }
import ../rules/helpers { bank_of, graphs, sql, variant }

with test_tabs

// Every gauge is as wide as one gets, and a skill has a long name.
fn well_stocked_bank() -> Bank {
  var bank = bank_of(List.filled_by(36, at => {
    variant(at + 1, at + 1, [graphs, sql], difficulty: [2, 5, 8][at % 3])
  }))

  _ = bank.save_skill(graphs, Skill { name: "Distributed systems and observability", target: 99 })
  bank
}

test "each stock table stays inside its column at 1280 pixels" {
  set_time_limit(120s)
  tab = open_tab("/")
  tab.resize(1280, 900)
  is_example = each(true, false)
  if not is_example { tab.store(:unsent, "bank", json.encode(well_stocked_bank())) }
  for address in ["/", "/candidates/{if is_example { 12 } else { 4 }}", "/questions/17/retire"] {
    tab.visit(address)
    column = tab.bounding_box(css("section:has(> .stock)"))
    table = tab.bounding_box(css(".stock table"))
    expect column.x <= table.x and table.x + table.width <= column.x + column.width
    expect not tab.overflows_horizontally(css(".stock"))
    for at, cell in tab.bounding_boxes(css(".stock td:has(.gauge)")) {
      gauge = tab.bounding_boxes(css(".gauge"))[at]
      expect gauge.x + gauge.width <= cell.x + cell.width
    }
  }
}
