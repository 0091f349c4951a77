// earlier_data/ is a data folder that was saved at 11:00 on the Monday by a release that accepted
// any name. Apart from Ann and Bo, each name below has a character that turns text around.
// - Survey is Ann and Bo, who are inside, and are due out at 11:45–11:55.
// - Map is Gus, who is inside until 15:00, with an extra way out at 11:30. Its task has one too.
// - Ghost is Di, booked in at 11:05 and out at 11:20. Scan is Ed, in at 12:10 and out at 16:00.
// - Lerato leads them all, Pieter has been invited, and a caver is named only U+3164.
import test_tabs { css }
import server/scenarios { TestClient, wait }
import ./account { signed_in }
import ./main { play_on }
import ./timetable

with scenarios, test_tabs

const earlier_data = embed "earlier_data/"

// The scene starts at 12:00, and is given Lerato.
fn play_at_noon(scene: fn(TestClient)) {
  paths = earlier_data.map(it => Text("data/{it.0}"))
  play_on(List.filled_by(paths.size, i => (paths[i][..], earlier_data[i].1)), () => {
    wait(1h)
    scene(signed_in("lerato"))
  })
}

test "a crew whose name turns text around has an alert that reads forwards, and is marked out" {
  play_at_noon(lerato => {
    expect lerato.send(Server.timetable.watch()).inside[0].trip.name == "Survey\u{202e}"
    tab = lerato.open_tab("/")
    expect tab.texts(css(".alert")) == [
      "Survey is 5 min overdue. Ann, Bo should have been out by 11:55.",
      "Gus missed an extra way out. Still inside with Map, and should have come out at 11:30–11:35.",
      "Ghost is unaccounted for. Di should have been out by 11:25, but nobody marked them inside.",
    ]
    tab.click("Mark out: Survey")
    tab.click("Everyone is out")
    expect tab.count(css(".overdue-alert")) == 0
  })
}
