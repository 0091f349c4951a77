// Rows have to be readable to their ends, however long their names are.
import calls { Edit }
import test_tabs { css }
import server/scenarios { move_clock }
import ./dig { Dig }
import ./main { play }
import ./people
import ./roster { Details }

with scenarios, test_tabs

// Pieter's crew of four goes in at 12:00 and out at 15:00, and all but the third have an extra way
// out at 14:00. They're Ann, Bo, Cy and Di, under these names.
fn crew_inside(dig: Dig, crew_name: Str, cavers: [Str]) -> Text {
  for i, was in ["Ann", "Bo", "Cy", "Di"] {
    renaming = Edit.of(Details { name: was }, Details { name: cavers[i] })
    _ = dig.officer.send(Server.roster.change(dig.ids(was)[0], renaming))
  }

  id = dig.pieter.reserve(crew_name, "Ann Bo Cy Di", "12:00", "15:00")
  dig.wait_until("12:00")
  dig.pieter.mark_inside(id)
  dig.officer.reserve_extra(id, "Ann Bo Di", "14:00")
  id
}

test "the running order and a trip's extra ways out are read to their ends" {
  set_time_limit(120s)
  play(() => {
    dig = Dig()
    (crew, three) = (
      "Dinaledi Chamber sediment sampling team",
      "Nompumelelo Hlophe, Maropeng Ramalepa, Keneiloe Molopyane",
    )
    id = crew_inside(dig, crew, [
      "Nompumelelo Hlophe", "Maropeng Ramalepa", "Dirk van Rooyen", "Keneiloe Molopyane",
    ])
    tab = dig.pieter.open_tab("/")
    for width in [390, 1280] {
      tab.resize(width, 800)
      tab.visit("/")
      expect tab.texts(css(".turn small"))
        == ["{crew}, 4 going in", "{crew}, extra way out for {three}", "{crew}, 4 coming out"]
      expect not tab.overflows_horizontally(css(".turn small"))
      expect not tab.overflows_horizontally(css("html"))
      tab.visit("/trips/{id}")
      expect tab.texts(css(".extras small")) == ["{three} · Monday 1 March"]
      expect not tab.overflows_horizontally(css(".extras small"))
        and not tab.overflows_horizontally(css("html"))
    }
  })
}

test "no list cuts a row off, and no screen scrolls sideways, with the longest names at any width" {
  set_time_limit(120s)
  play(() => {
    dig = Dig()
    word = each("W".repeat(59), "Wide word ".repeat(6).first_bytes(59))
    cavers = List.filled_by(4, i => Text("{word}{i}"))
    dig.officer.send(
      Server.people.invite("{word}{word.first_bytes(41)}", "{"w".repeat(60)}@example.com", :leader)
    )
    id = crew_inside(dig, "{word}s", cavers.map(it => it[..]))
    move_clock(4h)  // The crew is overdue, and has missed its extra way out.
    tab = dig.officer.open_tab("/")
    var cut_off = List<Text>()
    for address in ["/", "/trips/{id}", "/people"] {
      tab.visit(address)
      for width in [320, 390, 700, 900, 1280] {
        tab.resize(width, 800)
        for part in ["html", ".list :is(li, li > div, p, small, strong)", ".alert p"] {
          if tab.overflows_horizontally(css(part)) { cut_off.push("{address} at {width}: {part}") }
        }
      }
    }

    expect cut_off.join("\n") == ""
  })
}
