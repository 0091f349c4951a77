// The roster, which everyone reads and the safety officer keeps.
import ../../src/account
import ../../src/roster
import ./layout { Shell }
import ./roster_section { RosterSection }

view SafetyScreen() at "/safety" in Shell {
  live me = await Server.account.me()
  live cavers = await Server.roster.list()

  <title>"Safety"</title>
  <h1>"Safety"</h1>
  <RosterSection cavers={@cavers} may_edit={@me.role is :officer}/>
}
