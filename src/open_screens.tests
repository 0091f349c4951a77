// Marks that are made on a screen, or on a question, that has been open while things changed.
// Survey is Ann, Bo and Gus, booked in at 12:00–12:19 and out at 15:00–15:19.
import calls { Edit }
import test_tabs { BrowserTab, css }
import server/scenarios { becomes_true, move_clock, wait }
import ../share/trips
import ./booking
import ./dig { Dig, delay }
import ./main { play }
import ./roster { Details }

with scenarios, test_tabs

// Gives a press that was made offline the time to be sent again.
fn reconnect(tab: BrowserTab) {
  tab.set_network(:ok)
  wait(5s)
}

test "the first mark inside after a delay is saved" {
  play(() => {
    dig = Dig()
    survey = dig.reserve_survey()
    tab = dig.lerato.open_tab("/")
    dig.officer.delay_day("12:00", 30)
    dig.wait_until("12:30")
    tab.click("Mark inside: Survey")
    expect tab.has_text(css("dialog"), "through by 12:49.")
      and tab.has_text(css("dialog"), "Their way out, 15:30–15:49,")
    tab.click("They're inside")
    expect dig.trip(survey).status is :inside(_)
  })
}

test "the first count on the surface after a delay is saved" {
  set_time_limit(120s)
  play(() => {
    dig = Dig()
    survey = dig.reserve_survey()
    tab = dig.lerato.open_tab("/")
    dig.officer.delay_day("12:00", 30)
    dig.wait_until("15:49")
    tab.click("Confirm on the surface: Survey")
    tab.click("Everyone is on the surface")
    expect dig.trip(survey).status is :accounted_for
  })
}

test "the first undo by name after someone else's extra way out is saved" {
  play(() => {
    dig = Dig()
    survey = dig.survey_inside()
    dig.officer.mark_out(survey, "Gus")
    tab = dig.lerato.open_tab("/trips/{survey}")
    dig.officer.reserve_extra(survey, "Ann", "14:00")
    expect becomes_true(15s, () => tab.count(css(".extras li")) == 1)
    tab.click("Undo: Gus is still inside")
    expect trips.names(dig.trip(survey).cavers_inside()) == "Ann, Bo, Gus"
  })
}

test "a crew that's changed while its question is open only goes in on one that names its cavers" {
  play(() => {
    dig = Dig()
    survey = dig.reserve_survey()
    dig.wait_until("11:50")
    tab = dig.lerato.open_tab("/")
    tab.click("Mark inside: Survey")
    was = dig.officer.send(Server.booking.request_for(survey))
    swap = Edit.of(was, dig.request("Survey", "Ann Cy Gus", "12:00", "15:00"))
    _ = dig.officer.send(Server.booking.change(survey, swap))
    expect becomes_true(15s, () => tab.has_text(css("dialog"), "Ann, Cy, Gus."))
    tab.click("They're inside")
    expect dig.trip(survey).status is :booked  // She may not have noticed, so she's told.
    expect tab.has_text(css("dialog"), "this has changed")
    tab.click("They're inside")
    expect trips.names(dig.trip(survey).cavers_inside()) == "Ann, Cy, Gus"
  })
}

test "an open question follows the clock, and names a crew that would now be met" {
  play(() => {
    dig = Dig()
    survey = dig.reserve_survey()
    dig.pieter.mark_inside(dig.pieter.reserve("Scan", "Di Ed", "11:10", "12:25"))
    dig.wait_until("12:10")
    tab = dig.officer.open_tab("/")
    tab.click("Mark inside: Survey")
    expect tab.has_text(css("dialog"), "They all have to be through by 12:19.")
    dig.wait_until("12:22")
    expect tab.has_text(
      css("dialog"),
      "Their way in ended at 12:19, and going in now would meet Scan coming out at 12:25–12:35.",
    )
    tab.click("They're inside")
    expect dig.trip(survey).status is :inside(_)
  })
}

test "a question closes if its crew can no longer be marked, and an answer is then refused aloud" {
  play(() => {
    dig = Dig()
    survey = dig.reserve_survey()
    dig.wait_until("11:50")
    tab = dig.lerato.open_tab("/")
    tab.click("Mark inside: Survey")
    is_heard = each(true, false)
    if not is_heard { tab.set_network(:offline) }
    dig.officer.delay_day("12:00", 30)
    if not is_heard {
      tab.click("They're inside")
      reconnect(tab)
      expect tab.has_text(css("body"), "That didn't go through")
    }

    expect becomes_true(15s, () => tab.count(css("dialog")) == 0)
    dig.wait_until("12:15")
    expect tab.is_visible("Mark inside") and tab.count(css("dialog")) == 0
    expect dig.trip(survey).status is :booked
  })
}

// ## Each kind of change, at each time

// What an officer may do to Survey before it goes in, and once Gus has been marked out of it.
type Replan = delay | times | cavers | order | name | task | minutes | stay | caver_name
type Remark = extra_way_out | bo_out | gus_out_again

fn replan(dig: Dig, id: Str, change: Replan) {
  was = dig.officer.send(Server.booking.request_for(id))
  var request = copy was
  match change {
    :delay => return dig.officer.delay_day("12:00", 5)
    :times => request = dig.request("Survey", "Ann Bo Gus", "12:00", "15:30")
    :cavers => request.caver_ids = dig.ids("Ann Cy Gus")
    :order => request.caver_ids = dig.ids("Bo Ann Gus")
    :name => request.name = "Map"
    :task => request.task = "Sieving"
    :minutes => dig.officer.set_limits(usual_pace: 6)
    :stay => dig.officer.set_limits(longest_stay: 300)
    :caver_name => {
      renaming = Edit.of(Details { name: "Bo" }, Details { name: "Bongani" })
      _ = dig.officer.send(Server.roster.change(dig.ids("Bo")[0], renaming))
    }
  }

  _ = dig.officer.send(Server.booking.change(id, Edit.of(was, request)))
}

fn remark(dig: Dig, id: Str, change: Remark) {
  match change {
    :extra_way_out => dig.officer.reserve_extra(id, "Ann", "14:00")
    :bo_out => dig.officer.mark_out(id, "Bo")
    :gus_out_again => {
      dig.officer.undo(id, "Gus")
      wait(1m)
      dig.officer.mark_out(id, "Gus")
    }
  }
}

// The last is a change that the page hasn't heard of when the question is accepted.
type Timing = before_asking | while_asking | unheard

fn question(tab: BrowserTab) -> List<Text> { tab.texts(css("dialog :is(h2, p.muted)")) }

// What's true is what a screen that's opened now would ask.
fn true_question(dig: Dig) -> List<Text> {
  tab = dig.lerato.client.open_tab("/", browser: "another")
  tab.click(css(".trip > button"))
  asked = question(tab)
  tab.close()
  asked
}

// Lerato's one trip is changed, and she accepts its question. That has to be saved just if it was
// still true, and otherwise once she has accepted the one that is. If it changed and changed back
// while it was open, she may have read the other.
fn expect_mark_follows_question(
  dig: Dig,
  id: Str,
  timing: Timing,
  changes_back: Bool = false,
  change: fn(),
) {
  tab = dig.lerato.open_tab("/")
  if timing is :before_asking { change() }
  wait(15s)
  tab.click(css(".trip > button"))
  asked = question(tab)
  if timing is :unheard { tab.set_network(:offline) }
  if timing is not :before_asking { change() }
  if timing is :while_asking { wait(15s) }
  (truth, unmarked) = (true_question(dig), dig.trip(id))
  expect truth.size == 2 and question(tab) == if timing is :unheard { asked } else { truth }
  tab.click(css("dialog .primary"))
  if timing is :unheard { reconnect(tab) }
  stayed_true = asked == truth and not (changes_back and timing is :while_asking)
  expect (dig.trip(id) != unmarked) == stayed_true
  if stayed_true { return }
  expect question(tab) == truth
  tab.click(css("dialog .primary"))
  expect dig.trip(id) != unmarked
}

test "a mark inside is saved first time just if its question is still true" {
  set_time_limit(120s)
  play(() => {
    dig = Dig()
    (survey, change) = (dig.reserve_survey(), each(Replan.all))
    dig.wait_until("11:50")
    expect_mark_follows_question(dig, survey, each(Timing.all), () => replan(dig, survey, change))
  })
}

test "a count on the surface is saved first time, whatever was changed before the trip was missed" {
  set_time_limit(120s)
  play(() => {
    dig = Dig()
    (survey, change) = (dig.reserve_survey(), each(Replan.all))
    expect_mark_follows_question(dig, survey, :before_asking, () => {
      replan(dig, survey, change)
      move_clock(5h)
      wait(1m)
    })
  })
}

test "a mark out is saved first time just if its question is still true" {
  set_time_limit(120s)
  play(() => {
    dig = Dig()
    (survey, change) = (dig.survey_inside(), each(Remark.all))
    dig.officer.mark_out(survey, "Gus")
    expect_mark_follows_question(
      dig,
      survey,
      each(Timing.all),
      changes_back: change is :gus_out_again,
      () => remark(dig, survey, change),
    )
  })
}

test "an undo by name is saved first time just if that caver's mark is unchanged" {
  set_time_limit(120s)
  play(() => {
    dig = Dig()
    (survey, change) = (dig.survey_inside(), each(Remark.all))
    dig.officer.mark_out(survey, "Gus")
    tab = dig.lerato.open_tab("/trips/{survey}")
    is_heard = each(true, false)
    if not is_heard { tab.set_network(:offline) }
    remark(dig, survey, change)
    if is_heard { wait(15s) }
    tab.click("Undo: Gus is still inside")
    if not is_heard { reconnect(tab) }
    expect dig.trip(survey).has_inside(dig.ids("Gus")[0]) == (change != :gus_out_again)
  })
}
