// A checkbox for each of some cavers.
import ../../share/naming { forwards }
import ../../share/trips { Member }

// `ticked` has their ids.
pub view CaverTicks(legend: Str, cavers: List<Member>, edit ticked: Set<Text>) {
  <fieldset>
    <legend>{legend}</legend>
    for member in cavers {
      <label>
        <input
          type="checkbox"
          checked={@ticked.has(member.id)}
          on.change={if checked { @ticked.add(member.id) } else { @ticked.swap_remove(member.id) }}
        />
        {forwards(member.name)}
      </label>
    }
  </fieldset>
}
