// The first screen, which has what this person answers for.
import ../../src/account
import ../../src/board
import ./opening { Opening }
import ./shell { Shell }

view DutiesScreen() at "/" in Shell {
  live is_coordinator = await Server.account.is_coordinator()
  live in_charge = await Server.board.in_charge()

  <title>"My duties"</title>
  <main class="flow">
    if @in_charge is none {
      <Opening is_coordinator={@is_coordinator}/>
    } else {
      <h1>"My duties"</h1>
    }
  </main>
}
