// The roster of cavers, on the safety screen.
import extra/data_table
import ../../src/roster { ListedCaver }
import ./layout { Field }

pub view RosterSection(cavers: List<ListedCaver>, may_edit: Bool) {
  live columns = [
    data_table.column("details.name", "Caver", cell_class: "caver-name"),
    data_table.column("details.own_pace", "Time through", cell_class: "caver-pace"),
  ]
  live table = data_table.table(cavers, listed => listed.id, @columns, is_paged: false)

  <section>
    <h2>"Roster"</h2>
    if may_edit { <NewCaverForm/> }
    <data_table.Table
      table={@table}
      label="Roster"
      empty="Nobody is on the roster yet."
      cards={false}
    />
  </section>
}

view NewCaverForm() {
  <form
    class="inline-form"
    on.submit={
      _ = await Server.roster.add(form)
      form.reset()
    }
  >
    <Field label="Name" name="name" required autocomplete="off"/>
    <Field label="Their own minutes" name="own_pace" inputmode="numeric" placeholder="As usual"/>
    <button>"Add caver"</button>
  </form>
}
