// Rows have to be readable to their ends, however long their names are.
import test_tabs { css }
import server/scenarios { wait }
import ./dig { Dig }
import ./main { play }
import ./roster { Details }

with scenarios, test_tabs

// Pieter's crew of four goes in at 12:00 and out at 15:00, and all but the third have an extra way
// out at 14:00.
fn crew_inside(edit dig: Dig, crew_name: Str, cavers: [Str]) -> Text {
  for i, name in cavers {
    dig.cavers["{i}"] = dig.officer.send(Server.roster.add(Details { name }))
  }

  id = dig.reserve(crew_name, "0 1 2 3", "12:00", "15:00")
  wait(1h)
  dig.mark_inside(id)
  dig.give_as_officer(id, "0 1 3", "14:00")
  id
}

test "the running order and a trip's extra ways out are read to their ends" {
  set_time_limit(120s)
  play(() => {
    var dig = Dig()
    (crew, three) = (
      "Dinaledi Chamber sediment sampling team",
      "Nompumelelo Hlophe, Maropeng Ramalepa, Keneiloe Molopyane",
    )
    id = crew_inside(edit dig, crew, [
      "Nompumelelo Hlophe", "Maropeng Ramalepa", "Dirk van Rooyen", "Keneiloe Molopyane",
    ])
    tab = dig.pieter.open_tab("/")
    for width in [390, 1280] {
      tab.resize(width, 800)
      tab.visit("/")
      expect tab.texts(css(".turn small"))
        == ["{crew}, 4 going in", "{crew}, extra way out for {three}", "{crew}, 4 coming out"]
      expect not tab.overflows_horizontally(css(".turn small"))
      expect not tab.overflows_horizontally(css("html"))
      tab.visit("/trips/{id}")
      expect tab.texts(css(".extras small")) == ["{three} · Monday 1 March"]
      expect not tab.overflows_horizontally(css(".extras small"))
        and not tab.overflows_horizontally(css("html"))
    }
  })
}
