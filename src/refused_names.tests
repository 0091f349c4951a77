// Each form and each call refuses a bad name or task. share/naming.tests checks which are bad.
import calls { Edit }
import test_tabs
import server/scenarios
import ../share/requests { Request }
import ./booking
import ./dig { Dig, pick_caver }
import ./main { play }
import ./people
import ./roster { Details }

const turns_text =
  "That has a hidden character that changes the direction of text. Type it again, without pasting."

const shows_nothing = "Enter a name that can be seen."

// Each place where someone types a name or a task.
type Place = new_crew | crew | new_caver | caver | account | new_task | task

// Gives the field that was refused, and why.
fn refusal(dig: Dig, survey: Str, place: Place, text: Str) -> Text? {
  (was, scan) = (
    dig.officer.send(Server.booking.request_for(survey)),
    dig.request("Scan", "Di", "13:00", "14:00"),
  )
  {
    match place {
      :new_crew => _ = dig.officer.send(Server.booking.reserve(Request { ..scan, name: text }))
      :new_task => _ = dig.officer.send(Server.booking.reserve(Request { ..scan, task: text }))
      :crew => _ =
        dig.officer.send(Server.booking.change(survey, Edit.of(was, Request { ..was, name: text })))
      :task => _ =
        dig.officer.send(Server.booking.change(survey, Edit.of(was, Request { ..was, task: text })))
      :new_caver => _ = dig.officer.send(Server.roster.add(Details { name: text }))
      :caver => {
        renaming = Edit.of(Details { name: "Bo" }, Details { name: text })
        _ = dig.officer.send(Server.roster.change(dig.ids("Bo")[0], renaming))
      }
      :account => dig.officer.send(Server.people.invite(text, "new@example.com", :member))
    }
  } catch e {
    expect e.kind is :invalid
    return e.message
  }

  none
}

test "a name or a task can't turn text around, and a name has to show" with scenarios {
  set_time_limit(120s)
  play(() => {
    dig = Dig()
    (survey, place) = (dig.reserve_survey(), each(Place.all))
    expect refusal(dig, survey, place, "Survey\u{202e}") == turns_text
    if place is :task | :new_task {
      expect refusal(dig, survey, place, each("", "\u{2800}")) is none
      return
    }

    for blank in ["\u{200e}", "\u{3164}", "\u{2800}", " \u{a0}\u{2800}\u{200b}"] {
      expect refusal(dig, survey, place, blank) == shows_nothing
    }

    expect refusal(dig, survey, place, each("Zoë", "ليلى")) is none
  })
}

test "a character that turns text is the reason given, before a blank name or a namesake"
    with scenarios {
  play(() => {
    dig = Dig()
    survey = dig.reserve_survey()
    for name in ["\u{202e}", "Bo\u{202e}"] {
      expect refusal(dig, survey, :new_caver, name) == turns_text
    }

    expect refusal(dig, survey, :new_caver, "Bo\u{200e}") == "Bo is already on the roster."
    expect refusal(dig, survey, :new_task, "\u{3164}") is none
  })
}

test "each form says why a name or a task is refused" with scenarios, test_tabs {
  play(() => {
    tab = Dig().officer.open_tab("/reserve")
    pick_caver(tab, "Ann")
    for (name, task, reason) in [
      ("\u{3164}", "", shows_nothing),
      ("Survey", "\u{2067}", turns_text),
    ] {
      tab.type("Crew name", name)
      tab.type("Task (optional)", task)
      tab.click("Reserve both ways")
      expect tab.is_visible(reason)
    }

    tab.visit("/safety")
    tab.type("Name", "\u{2800}")
    tab.click("Add caver")
    expect tab.is_visible(shows_nothing)
    tab.visit("/people")
    tab.type("Their name", "Survey\u{202e}")
    tab.type("Their email", "new@example.com")
    tab.click("Invite")
    expect tab.is_visible(turns_text)
  })
}
