// The overdue alerts and the warnings belong on every screen, whatever its address.
import test_tabs { css, open_tab }
import server/scenarios { wait }
import ./dig { Dig }
import ./main { play }

with scenarios, test_tabs

// It's 15:25. Survey is still inside, and Ghost was never marked.
fn dig_in_trouble() -> (Dig, Text) {
  dig = Dig()
  (_, survey) = (dig.reserve_ghost(), dig.survey_inside())
  wait(3h + 25m)
  (dig, survey)
}

const both: List<Text> = ["Survey is 6 min overdue.", "Ghost is unaccounted for."]

test "an address with nothing at it has the alerts and the warnings, but not for a visitor" {
  play(() => {
    (dig, _) = dig_in_trouble()
    tab = dig.pieter.open_tab("/nowhere")
    expect tab.is_visible("There's nothing at this address.")
    expect tab.texts(css(".alert strong")) == both

    visitor = open_tab("/nowhere", browser: "visitor")
    expect visitor.is_visible("There's nothing at this address.")
    expect visitor.count(css(".alert")) == 0
  })
}
