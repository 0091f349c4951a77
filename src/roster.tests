import random
import test_tabs { css }
import server/scenarios { wait }
import ../share/naming { unseen }
import ./account { signed_in }
import ./dig { Dig }
import ./main { play }
import ./people { invited }

test "the officer adds cavers, who are listed by name, and only once" with scenarios, test_tabs {
  play(() => {
    tab = signed_in("admin").open_tab("/safety")
    for (name, minutes) in [("Zanele", ""), ("Anika", "9"), ("zanele", "")] {
      tab.type("Name", name)
      tab.type("Their own minutes", minutes)
      tab.click("Add caver")
    }

    expect tab.is_visible("Zanele is already on the roster.")
    expect tab.texts(css(".caver-name")) == ["Anika", "Zanele"]
  })
}

test "a name isn't made new by a character that can't be seen" with scenarios {
  play(() => {
    dig = Dig()
    expect dig.officer.send(Server.roster.add(Details { name: "An\u{200b}n" })) fails e
      and e.message == "Ann is already on the roster."
    renaming = Edit.of(Details { name: "Cy" }, Details { name: "\u{200e}Bo" })
    expect dig.officer.send(Server.roster.change(dig.ids("Cy")[0], renaming)) fails e
      and e.message == "Bo is already on the roster."
    _ = dig.officer.send(Server.roster.add(Details { name: "Anna" }))
  })
}

fn roster_of(names: [Str]) -> State {
  var db = State {}
  for i, name in names { db.cavers.insert("{i}", Caver { name }) }
  db
}

// Gives "Zoë Lee" in a way that reads the same.
fn disguised(edit rng: random.Rng) -> Text {
  space = [" ", "  ", "\u{a0}", "\t"][rng.below(4)]
  var name = ""
  for letter in "{space}Zo{["ë", "e\u{308}"][rng.below(2)]}{space}Lee{space}".chars {
    name.push_char(letter)
    for _ in 0..rng.below(3) {
      (first, last) = unseen[rng.below(unseen.size)]
      name.push_char(Char.of(first + rng.below(last - first + 1)) else never)
    }
  }

  name
}

test "a name that reads like another caver's is refused, and one that doesn't is saved" (
  seed: u64,
) {
  var rng = random.new(seed)

  // Only an earlier release's name can have a character that turns text around.
  (taken, name) = (disguised(edit rng), naming.forwards(disguised(edit rng)))
  var db = roster_of([taken, "Cy"])
  for id in ["new", "1"] {
    expect save(edit db, id, Details { name }, 0) fails e
      and e.message == "{taken} is already on the roster."
  }

  // The last has a Cyrillic o.
  for other in ["Zoe Lee", "ZoëLee", "Zoë Le", "Z\u{43e}ë Lee"] {
    expect save(edit db, other, Details { name: other }, 0) succeeds
  }

  expect save(edit db, "0", Details { name }, 0) succeeds
}

test "either of an earlier release's namesakes can be renamed or timed, and no third joins them" {
  var db = roster_of(["Ann", "An\u{200b}n"])
  (id, name) = each(("0", "Ann"), ("1", "An\u{200b}n"))
  expect save(edit db, id, Details { name, own_pace: 9 }, 0) succeeds
  expect save(edit db, each(id, "new"), Details { name: "A\u{200b}nn" }, 0) fails e
    and e.message.ends_with("is already on the roster.")
  expect save(edit db, id, Details { name: "Anna" }, 0) succeeds
}

test "a team leader reads the roster, but can't add to it" with scenarios, test_tabs {
  play(() => {
    (leader, _) = invited("ann", :leader)
    tab = leader.open_tab("/safety")
    expect tab.is_visible("Nobody is on the roster yet.") and not tab.is_visible("Add caver")
    expect leader.send(Server.roster.add(Details { name: "Ann" })) fails e and e.kind is :forbidden
  })
}

test "a caver's new time lengthens their trip, and another is removed" with scenarios, test_tabs {
  play(() => {
    dig = Dig()
    id = dig.reserve_survey()
    tab = dig.officer.open_tab("/safety")
    tab.click("Edit Ann")
    tab.type("Their minutes", "12")
    tab.click("Save")
    expect dig.trip(id).plan.entry().times() == "12:00–12:26"
    tab.click("Edit Cy")
    tab.click("Take off the roster")
    tab.click("Remove")
    expect tab.texts(css(".caver-name")) == ["Ann", "Bo", "Di", "Ed", "Flo", "Gus"]
    expect tab.texts(css(".caver-pace"))[..2] == ["12 min", "usual 5 min"]
  })
}

test "a caver's time can't grow into an opposite crossing" with scenarios {
  play(() => {
    dig = Dig()
    _ = (dig.reserve_survey(), dig.pieter.reserve("Dig", "Cy", "14:55", "16:00"))
    slower = Edit.of(Details { name: "Cy" }, Details { name: "Cy", own_pace: 6 })
    expect dig.officer.send(Server.roster.change(dig.ids("Cy")[0], slower)) fails e
      and e.message.contains("14:55–15:01, would meet Survey")
  })
}

test "someone who is booked or inside stays on the roster" with scenarios {
  play(() => {
    dig = Dig()
    _ = if each(true, false) { dig.survey_inside() } else { dig.reserve_survey() }
    ann = copy dig.officer.send(Server.roster.list())[0]
    expect dig.officer.send(Server.roster.remove(Seen.of(ann))) fails e
      and e.message == "Ann is with Survey on Monday 1 March, so has to stay on the roster for now."
  })
}

test "someone stays on the roster until marking them out can't be undone" with scenarios {
  play(() => {
    dig = Dig()
    id = dig.survey_inside()
    wait(each(0h, 72h))
    dig.lerato.mark_all_out(id)
    removing = Server.roster.remove(Seen.of(dig.officer.send(Server.roster.list())[0]))
    wait(24h)
    expect dig.officer.send(removing) fails e
      and e.message
        == "Ann was marked out with Survey within the last day. That can still be undone, so they have to stay on the roster for now."
    wait(1m)
    expect dig.lerato.undo_last_mark(id) fails e and e.kind is :invalid
    dig.officer.send(removing)
  })
}
