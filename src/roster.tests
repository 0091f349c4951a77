import test_tabs { css }
import server/scenarios
import ./account { signed_in }
import ./main { play }
import ./people { invited }

test "the officer adds cavers, who are listed by name, and only once" with scenarios, test_tabs {
  play(() => {
    tab = signed_in("admin").open_tab("/safety")
    for (name, minutes) in [("Zanele", ""), ("Anika", "9"), ("zanele", "")] {
      tab.type("Name", name)
      tab.type("Their own minutes", minutes)
      tab.click("Add caver")
    }

    expect tab.is_visible("Zanele is already on the roster.")
    expect tab.texts(css(".caver-name")) == ["Anika", "Zanele"]
  })
}

test "a team leader reads the roster, but can't add to it" with scenarios, test_tabs {
  play(() => {
    (leader, _) = invited("ann", :leader)
    tab = leader.open_tab("/safety")
    expect tab.is_visible("Nobody is on the roster yet.") and not tab.is_visible("Add caver")
    expect leader.send(Server.roster.add(Details { name: "Ann" })) fails e and e.kind is :forbidden
  })
}
