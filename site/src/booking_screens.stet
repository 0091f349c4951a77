// The screens where a leader reserves a trip, or changes one.
import editing { Draft }
import router
import time { Date }
import widgets/toasts
import ../../share/requests { Request }
import ../../src/advice
import ../../src/booking
import ../../src/roster
import ./layout { Shell }
import ./trip_fields { TripFields }

view ReserveScreen(day: Date? = none) at "/reserve" in Shell {
  live cavers = await Server.roster.list()
  live first_times = await Server.advice.first_times(day)
  var opened_with = @first_times
  var draft = Draft<Request>.blank().preset((edit new) => new.times.set(@opened_with))

  <title>"Reserve a trip"</title>
  <hgroup>
    <h1>"Reserve a trip"</h1>
    <p>"The way in and the way out are reserved together."</p>
  </hgroup>
  <form
    class="trip-form"
    edits={edit @draft}
    key={1}
    on.submit={
      chosen_day = @draft.times.day.value() else @opened_with.day
      _ = await Server.booking.reserve(form)
      form.reset()
      toasts.show("The way in and the way out are yours.", kind: :success)
      router.push("/?day={chosen_day}")
    }
  >
    <TripFields draft={edit @draft} trip_id="" cavers={@cavers}>
      <button class="primary">"Reserve both ways"</button>
      <button type="button" class="ghost" on.click={router.push("/?day={@opened_with.day}")}>
        "Back"
      </button>
    </TripFields>
  </form>
}

view ChangeScreen(id: Text) at "/trips/{id}/change" in Shell {
  live cavers = await Server.roster.list()
  live request = await Server.booking.request_for(id)
  var draft = Draft.of(@request)

  <title>"Change {@request.name}"</title>
  <hgroup>
    <h1>"Change {@request.name}"</h1>
    <p>"The trip keeps its old times until you save new ones that fit."</p>
  </hgroup>
  <form
    class="trip-form"
    edits={edit @draft}
    key={id}
    on.submit={
      await Server.booking.change(id, form)
      router.push("/trips/{id}")
    }
  >
    <TripFields draft={edit @draft} trip_id={id} cavers={@cavers}>
      <button class="primary">"Save changes"</button>
      <button type="button" class="ghost" on.click={router.push("/trips/{id}")}>"Back"</button>
    </TripFields>
  </form>
}
