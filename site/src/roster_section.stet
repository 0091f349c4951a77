// The roster of cavers, on the safety screen.
import calls
import editing { Draft }
import extra/data_table
import widgets/dialog
import ../../share/cavers { Pace }
import ../../share/site_time { length_text }
import ../../src/roster { ListedCaver }
import ./layout { Field }

pub view RosterSection(cavers: List<ListedCaver>, usual_pace: Pace, may_edit: Bool) {
  var editing_id = ""
  live columns = [
    data_table.column("details.name", "Caver", cell_class: "caver-name wrap"),
    data_table.column("details.own_pace", "Time through", cell_class: "caver-pace"),
    data_table.actions_column("Edit", width: 80),
  ]
  live table = data_table.table(cavers, listed => listed.id, @columns, is_paged: false)

  <section>
    <hgroup>
      <h2>"Roster"</h2>
      <p>
        "Only these cavers can be put in a crew. Anyone who is slower or quicker than usual has their own time."
      </p>
    </hgroup>
    if may_edit { <NewCaverForm/> }
    <data_table.Table
      table={@table}
      label="Roster"
      empty="Nobody is on the roster yet."
      cards={false}
    >
      view cell(listed, field) {
        match (field, listed.details.own_pace) {
          ("details.name", _) => "{listed.details.name}"
          ("details.own_pace", some(pace)) => <strong>{length_text(pace)}</strong>
          ("details.own_pace", none) => <span class="muted">"usual {length_text(usual_pace)}"</span>
          else => if may_edit {
            <button
              class="small"
              aria-label="Edit {listed.details.name}"
              on.click={@editing_id = listed.id}
            >
              "Edit"
            </button>
          }
        }
      }
    </data_table.Table>
  </section>
  if cavers.first_where(listed => listed.id == @editing_id) is some(listed) {
    <CaverDialog key={listed.id} listed={listed} on.close={@editing_id = ""}/>
  }
}

view NewCaverForm() {
  <form
    class="inline-form"
    on.submit={
      _ = await Server.roster.add(form)
      form.reset()
    }
  >
    <Field label="Name" name="name" required autocomplete="off"/>
    <Field label="Their own minutes" name="own_pace" inputmode="numeric" placeholder="As usual"/>
    <button>"Add caver"</button>
  </form>
}

view CaverDialog(listed: ListedCaver, on.close) {
  var draft = Draft.of(listed.details)
  live decision = calls.deciding_on(listed)

  fn remove() {
    if await dialog.confirm(
      "Take {listed.details.name} off the roster?",
      accept: "Remove",
      is_destructive: true,
    ) {
      await Server.roster.remove(@decision.seen)
    }
  }

  <dialog.Dialog aria-label="Edit a caver" on.close={on.close()}>
    <form
      edits={edit @draft}
      key={listed.id}
      on.submit={
        await Server.roster.change(listed.id, form)
        on.close()
      }
    >
      <h2>"Edit {listed.details.name}"</h2>
      <Field label="Their name" value={edit @draft.name} required/>
      <Field
        label="Their minutes"
        value={edit @draft.own_pace}
        inputmode="numeric"
        placeholder="As usual"
      />
      <footer>
        <button type="button" class="ghost" on.click={await remove()}>"Take off the roster"</button>
        <button type="button" on.click={on.close()}>"Cancel"</button>
        <button class="primary">"Save"</button>
      </footer>
    </form>
  </dialog.Dialog>
}
