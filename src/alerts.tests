// The alerts and the warnings belong on every screen, whatever its address.
import test_tabs { css, open_tab }
import server/scenarios { becomes_true, wait }
import ./dig { Dig }
import ./main { play }

with scenarios, test_tabs

// It's 15:25. Survey is still inside, Gus missed an extra way out, and Ghost was never marked.
fn dig_in_trouble() -> (Dig, Text) {
  dig = Dig()
  (_, survey) = (dig.reserve_ghost(), dig.survey_inside())
  dig.lerato.reserve_extra(survey, "Gus", "14:30")
  dig.wait_until("15:25")
  (dig, survey)
}

const in_order: List<Text> = [
  "Survey is 6 min overdue.",
  "Gus missed an extra way out.",
  "Ghost is unaccounted for.",
]

test "an address with nothing at it has the alerts and the warnings, but not for a visitor" {
  play(() => {
    (dig, _) = dig_in_trouble()
    tab = dig.pieter.open_tab("/nowhere")
    expect tab.is_visible("There's nothing at this address.")
    expect tab.texts(css(".alert strong")) == in_order

    visitor = open_tab("/nowhere", browser: "visitor")
    expect visitor.is_visible("There's nothing at this address.")
    expect visitor.count(css(".alert")) == 0
  })
}

// Every screen, and each way in which an address can be wrong or refused.
fn addresses(trip_id: Str) -> List<Text> {
  screens = "/ /reserve /safety /logbook /people /account /forgot-password /reset"
  of_trips = "/trips/{trip_id} /trips/{trip_id}/change /trips/x /trips/x/change"
  "{screens} {of_trips} /nowhere /trips /safety/x/y /?day=x".words().list().map(it => Text(it))
}

test "every address shows each alert once to anyone who is signed in" {
  set_time_limit(120s)
  play(() => {
    (dig, survey) = dig_in_trouble()
    tab = each(dig.invite_crew_member(), copy dig.lerato, copy dig.officer).open_tab("/")
    var lacking = List<Text>()
    for address in addresses(survey) {
      tab.visit(address)
      if tab.texts(css(".alert strong")) != in_order { lacking.push(address) }
    }

    expect lacking == []
  })
}

test "no address tells a visitor about the dig" {
  play(() => {
    (_, survey) = dig_in_trouble()
    tab = open_tab("/", browser: "visitor")
    for address in addresses(survey) {
      tab.visit(address)
      expect tab.count(css(".alert")) == 0 and not tab.is_visible("Your session has ended.")
      for secret in ["Survey", "Ghost", "Gus"] { expect not tab.received_text().contains(secret) }
    }
  })
}

test "a screen outside the shell follows the clock, other people's changes and the session" {
  play(() => {
    dig = Dig()
    tab = dig.lerato.open_tab(each("/nowhere", "/reset"))
    id = dig.pieter.reserve("Ghost", "Di", "11:00", "11:05")
    dig.wait_until("11:09")
    expect tab.count(css(".alert")) == 0
    wait(1m)
    expect tab.texts(css(".alert strong")) == ["Ghost is unaccounted for."]
    if each(true, false) {
      dig.pieter.account_for(id)
    } else {
      expect dig.lerato.client.post("/_calls/sign_out", "").status() == 204
    }

    expect becomes_true(45s, () => tab.count(css(".alert")) == 0)
  })
}
