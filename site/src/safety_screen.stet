// The limits and the roster, which everyone reads and the safety officers keep.
import ../../src/account
import ../../src/roster
import ../../src/safety
import ./layout { Shell }
import ./limits_section { LimitFigures, LimitsDialog }
import ./roster_section { RosterSection }

view SafetyScreen() at "/safety" in Shell {
  live me = await Server.account.me()
  live limits = await Server.safety.current_limits()
  live cavers = await Server.roster.list()
  live is_officer = @me.role is :officer
  var is_changing = false

  <title>"Safety · The Squeeze"</title>
  <header>
    <hgroup>
      <h1>"Safety"</h1><p>"The safety officer sets these, and every trip is timed by them."</p>
    </hgroup>
    if @is_officer {
      <button class="primary" on.click={@is_changing = true}>"Change the limits"</button>
    }
  </header>
  <LimitFigures limits={@limits}/>
  <RosterSection cavers={@cavers} usual_pace={@limits.usual_pace} may_edit={@is_officer}/>
  if @is_changing {
    <LimitsDialog limits={@limits} on.close={@is_changing = false}/>
  }
}
