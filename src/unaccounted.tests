// Trips that were never marked inside, once their way out has ended.
import test_tabs { css }
import server/scenarios { kill, start, wait }
import ./account { joined }
import ./dig { Dig }
import ./main { play }

with scenarios

test "a crew that was never marked is warned of once its way out ends, and days later"
    with test_tabs {
  set_time_limit(120s)
  play(() => {
    (dig, member) = (Dig(), joined("cy"))
    id = dig.reserve_ghost()
    wait(3h + 9m)
    first = member.open_tab("/logbook")
    expect first.count(css(".unaccounted-warning")) == 0
    wait(1m)
    expect first.texts(css(".unaccounted-warning")) == [
      "Ghost is unaccounted for. Di, Ed should have been out by 14:10, but nobody marked them inside.",
    ]
    first.close()

    wait(72h)
    kill()
    start([])
    tab = member.open_tab("/")
    expect tab.texts(css(".unaccounted-warning")) == [
      "Ghost is unaccounted for. Di, Ed should have been out by 14:10 on Monday 1 March, but nobody marked them inside.",
    ]
    expect tab.texts(css("#roll-call dd")) == ["Nobody"]
    expect tab.texts(css("#squeeze-now dd"))[0] == "Free" and tab.count(css(".overdue-alert")) == 0
    tab.click("Ghost is unaccounted for.")
    expect tab.address() == "/trips/{id}" and tab.is_visible("Unaccounted for")
  })
}
