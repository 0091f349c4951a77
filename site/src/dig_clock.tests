// A scene's browser and server share one clock, so these tests have a server of their own.
import json
import test_server { Server, TestRequest, TestResponse, text_response }
import test_tabs { css, open_tab, wait }
import ../../share/site_time { clock, minute_of }

// The device's clock begins at 11:00 at the dig.
type FakeServer { ahead_of_device: Duration = 0s, tells_time: Bool = true }

fn reply(body: Str) -> TestResponse {
  TestResponse { status: 200, body, headers: [("content-type", "application/json")] }
}

FakeServer is Server {
  fn handle(edit self, request: TestRequest) -> TestResponse? {
    match request.path.cut('?').0 {
      "/_calls/account/me" => reply(`{"name": "Ann", "role": "member"}`)
      "/_calls/timetable/watch" => reply(`{"inside": [], "unmarked": [], "near": []}`)
      "/_calls/timetable/server_time" if @tells_time =>
        reply(json.encode(Clock.now() + @ahead_of_device))
      else => text_response(503, "")
    }
  }
}

test "an open screen keeps the dig's time when the device's clock is put right"
    with test_tabs, Server = FakeServer { ahead_of_device: -1h } {
  tab = open_tab("/account")
  expect tab.texts(css("#dig-clock")) == ["10:00 SAST"]
  Server.ahead_of_device = 0s
  wait(1m)
  expect tab.texts(css("#dig-clock")) == ["11:01 SAST"]
}

test "the page has the server's time within a minute of an answer, and runs on without one"
    with test_tabs, Server = FakeServer { tells_time: false } {
  tab = open_tab("/account")
  wait(20s)
  var last_told = 0s

  // Each step sets one of the clocks, and the server then answers or doesn't.
  for gap in [-1m, 25h, -90s] {
    Server.ahead_of_device = gap
    Server.tells_time = each(true, false)
    if Server.tells_time { last_told = gap }
    wait(1m)
    expect tab.texts(css("#dig-clock")) == ["{clock(minute_of(Clock.now() + last_told))} SAST"]
  }
}
