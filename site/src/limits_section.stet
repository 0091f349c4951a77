// The limits that apply to everyone, on the safety screen.
import editing { Draft }
import widgets/dialog
import widgets/toasts
import ../../share/site_time { length_text }
import ../../src/safety { Limits }
import ./layout { Field }

pub view LimitFigures(limits: Limits) {
  <dl class="stats">
    <div>
      <dt>"Usual time through"</dt>
      <dd>{length_text(limits.usual_pace)}</dd>
      <dd>"for each person, so a crew of four takes {length_text(4 * limits.usual_pace)}"</dd>
    </div>
    <div>
      <dt>"Longest stay"</dt>
      <dd>{length_text(limits.longest_stay)}</dd>
      <dd>"from the first person in to the last person out"</dd>
    </div>
  </dl>
}

pub view LimitsDialog(limits: Limits, on.close) {
  var draft = Draft.of(limits)
  live obstacles = Server.safety.obstacles(@draft.value())

  <dialog.Dialog aria-label="The limits" on.close={on.close()}>
    <form
      edits={edit @draft}
      key={1}
      on.submit={
        await Server.safety.set_limits(form)
        toasts.show("The new limits are in force.", kind: :success)
        on.close()
      }
    >
      <h2>"The limits"</h2>
      <Field
        label="Minutes for each person"
        inputmode="numeric"
        value={edit @draft.usual_pace}
        required
      />
      <Field
        label="Longest stay, in minutes"
        inputmode="numeric"
        value={edit @draft.longest_stay}
        required
      />
      <p class="muted">
        if @draft.longest_stay.value() is some(stay) { "That's {length_text(stay)}. " }
        "Trips that are still to go in are timed again. A crew that's inside keeps its way out."
      </p>
      if @obstacles is some(found) and not found.is_empty() {
        <h3 class="danger">"Change or cancel these trips first"</h3>
        for i, obstacle in found key i {
          <p class="obstacle">
            <a href="/trips/{obstacle.trip_id}">{obstacle.title}</a>". {obstacle.reason}"
          </p>
        }
      }
      <footer>
        <button type="button" on.click={on.close()}>"Cancel"</button>
        <button class="primary">"Set limits"</button>
      </footer>
    </form>
  </dialog.Dialog>
}
