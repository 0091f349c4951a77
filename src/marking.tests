import tasks
import test_tabs { css }
import server/scenarios { kill, start, wait }
import ./dig { Dig }
import ./logbook
import ./main { play }
import ./people

with scenarios

test "nobody can take, move or cancel the exit of a crew that's inside, even after a restart" {
  play(() => {
    dig = Dig()
    id = dig.survey_inside()
    kill()
    start([])
    for person in [copy dig.lerato, copy dig.officer] {
      expect person.cancel(id) fails e
        and e.message == "Survey is inside, so its way out can't be changed or cancelled."
      expect person.send(Server.booking.change(id, dig.later_survey())) fails e
        and e.message.contains("is inside")
      for (entry, exit) in [("15:10", "16:00"), ("13:00", "15:00")] {
        expect person.reserve("Dig", "Cy", entry, exit) fails e
          and e.message.contains("15:00–15:19")
      }
    }
  })
}

test "of marking a crew inside and cancelling it at once, exactly one happens" {
  play(() => {
    dig = Dig()
    id = dig.pieter.reserve("Dig", "Cy", "11:10", "13:00")
    (asked, seen) = (dig.pieter.asked(id), dig.officer.seen(id))
    simulate(only: [], () => {
      replies = tasks.map_index(2, i => {
        if i == 0 {
          dig.pieter.post_call(Server.marking.mark_inside(asked))
        } else {
          dig.officer.post_call(Server.booking.cancel(seen))
        }
      })

      (went_in, was_cancelled) = (replies[0].status() < 300, replies[1].status() < 300)
      expect went_in != was_cancelled
      expect (dig.trip(id).status is :inside(_)) == went_in
    })
  })
}

test "of undoing a mark out and taking that crew's caver or its exit at once, exactly one happens" {
  play(() => {
    dig = Dig()
    first = dig.survey_inside()
    dig.lerato.mark_all_out(first)
    undoing = Server.marking.mark_still_inside(dig.lerato.marks(first))
    takes_caver = each(true, false)
    if takes_caver { dig.wait_until("15:19") }
    again = dig.pieter.reserve("Again", "Ann", "15:20", "17:00")
    going_in = Server.marking.mark_inside(dig.pieter.asked(again))
    taking_exit = Server.booking.reserve(dig.request("Dig", "Cy", "15:00", "16:00"))
    simulate(only: [], () => {
      replies = tasks.map_index(2, i => {
        if i == 0 { return dig.lerato.post_call(undoing) }
        if takes_caver { dig.pieter.post_call(going_in) } else { dig.pieter.post_call(taking_exit) }
      })

      refusal = if takes_caver { "Ann is still marked inside" } else { "would meet" }
      expect replies.count(reply => reply.status() < 300) == 1
      expect replies.count(reply => reply.contains(refusal)) == 1
      expect (dig.trip(first).status is :inside(_)) == (replies[0].status() < 300)
    })
  })
}

test "a crew is marked inside from a quarter hour before its way in, until its way out" {
  play(() => {
    dig = Dig()
    (first, missed) = (
      dig.pieter.reserve("Dig", "Cy", "11:16", "13:00"),
      dig.pieter.reserve("Scan", "Di", "11:30", "12:00"),
    )
    expect dig.pieter.mark_inside(first) fails e
      and e.message == "It's too early. Dig can be marked inside from 11:01."
    dig.wait_until("11:01")
    dig.pieter.mark_inside(first)
    dig.wait_until("12:00")
    expect dig.pieter.mark_inside(missed) fails e and e.message.contains("has missed its way out")
  })
}

test "a crew isn't marked in early if that would outlast the stay, or someone comes out first" {
  play(() => {
    dig = Dig()
    longest = dig.pieter.reserve("Dig", "Cy", "11:10", "17:05")
    expect dig.pieter.mark_inside(longest) fails e and e.message.contains("from 11:10")
    _ = dig.pieter.reserve("Errand", "Di", "11:00", "11:05")
    expect dig.pieter.mark_inside(dig.pieter.reserve("Scan", "Ed", "11:15", "12:00")) fails e
      and e.message == "Wait until 11:10, since Errand comes out first."
  })
}

test "while a crew is overdue only an officer sends another in, and never with its cavers" {
  play(() => {
    dig = Dig()
    dig.pieter.mark_inside(dig.pieter.reserve("Dig", "Cy", "11:00", "11:10"))
    (again, rescue) = (
      dig.pieter.reserve("Again", "Cy", "11:25", "13:00"),
      dig.pieter.reserve("Rescue", "Di", "11:20", "12:00"),
    )
    dig.wait_until("11:20")
    expect dig.pieter.mark_inside(rescue) fails e and e.message.starts_with("Dig is overdue")
    expect dig.officer.mark_inside(again) fails e
      and e.message == "Cy is still marked inside with Dig."
    dig.officer.mark_inside(rescue)
  })
}

test "a crew only holds up the next as overdue once its way out has ended" {
  play(() => {
    dig = Dig()
    dig.pieter.mark_inside(dig.pieter.reserve("Dig", "Cy", "11:00", "11:10"))
    (next, last) = (
      dig.pieter.reserve("Scan", "Di", "11:05", "12:00"),
      dig.pieter.reserve("Map", "Ed", "11:15", "13:00"),
    )
    dig.wait_until("11:09")
    dig.pieter.mark_inside(next)
    dig.wait_until("11:14")
    expect dig.pieter.mark_inside(last) fails e and e.message.starts_with("Wait until 11:15")
    dig.wait_until("11:15")
    expect dig.pieter.mark_inside(last) fails e and e.message.starts_with("Dig is overdue")
  })
}

test "a leader who is told to wait for a crew can't go in until that crew is really out" {
  play(() => {
    dig = Dig()
    first = dig.pieter.reserve("Dig", "Cy", "11:00", "11:10")
    dig.pieter.mark_inside(first)
    next = dig.pieter.reserve("Scan", "Di", "11:15", "12:00")
    dig.wait_until("11:14")
    expect dig.pieter.mark_inside(next) fails e and e.message.starts_with("Wait until 11:15")
    dig.wait_until("11:15")
    wait(30s)
    expect dig.pieter.mark_inside(next) fails e and e.message.starts_with("Dig is overdue")
    dig.pieter.mark_all_out(first)
    dig.pieter.mark_inside(next)
  })
}

test "nobody marks someone else's crew" with test_tabs {
  play(() => {
    dig = Dig()
    id = dig.survey_inside()
    expect not dig.pieter.open_tab("/").is_visible("Mark out")
    for other in [copy dig.pieter, dig.invite_crew_member()] {
      expect other.mark_inside(id) fails e and e.kind is :forbidden
      expect other.mark_all_out(id) fails e and e.kind is :forbidden
      expect other.undo_last_mark(id) fails e and e.kind is :forbidden
    }
  })
}

test "a leader who is demoted leaves their crew to the safety officer" {
  play(() => {
    dig = Dig()
    id = dig.survey_inside()
    lerato =
      dig.officer.send(Server.people.list()).first_where(it => it.name == "lerato") else never
    dig.officer.send(Server.people.set_role(lerato.id, :member))
    expect dig.lerato.mark_all_out(id) fails e and e.kind is :forbidden
    dig.officer.mark_all_out(id)
  })
}

test "a crew is marked inside and logged once, even if the server crashes or its disk fails" {
  set_time_limit(120s)
  play(() => {
    dig = Dig()
    id = dig.pieter.reserve("Dig", "Cy", "11:10", "16:00")
    same_call = dig.pieter.client.with_header("idempotency-key", "going-in")
    going_in = Server.marking.mark_inside(dig.pieter.asked(id))
    _ = simulate(() => same_call.post_call(going_in))
    same_call.send(going_in)
    expect dig.trip(id).status is :inside(_)
    expect dig.pieter.send(Server.logbook.of_trip(id)).size == 2
  })
}

test "an early exit frees the slot, and can be undone for a day if that's still free" {
  play(() => {
    dig = Dig()
    id = dig.survey_inside()
    dig.lerato.mark_all_out(id)
    taker = dig.pieter.reserve("Dig", "Cy", "15:00", "16:00")
    undoing = Server.marking.mark_still_inside(dig.lerato.marks(id))
    expect dig.lerato.send(undoing) fails e and e.message.contains("would meet Dig")
    dig.officer.cancel(taker)
    dig.lerato.send(undoing)
    dig.lerato.mark_all_out(id)
    wait(25h)
    expect dig.lerato.undo_last_mark(id) fails e and e.message.contains("over a day ago")
  })
}

test "a leader marks their crew inside, counts them out, and takes that back" with test_tabs {
  play(() => {
    dig = Dig()
    _ = dig.pieter.reserve("Dig", "Cy Di", "11:10", "13:00")
    tab = dig.pieter.open_tab("/")
    tab.click("Mark inside: Dig")
    expect tab.has_text(css("dialog"), "wait at the squeeze until 11:10")
    tab.click("They're inside")
    expect tab.texts(css(".trip .badge")) == ["Inside"]
    tab.click("Dig")
    expect not tab.is_visible("Change") and not tab.is_visible("Cancel trip")
    tab.click("Mark out: Dig")
    expect tab.has_text(css("dialog"), "Count them on the surface: Cy, Di.")
    tab.click("Everyone is out")
    expect tab.is_visible("Out at 11:00")
    tab.click("Undo: they're still inside")
    expect tab.is_visible("Inside")
  })
}
