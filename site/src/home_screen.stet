// The first screen, which depends on whether the person's firm is on the board yet.
import ../../src/account
import ../../src/board
import ./board_view { Board }
import ./newcomer { ChooseFirm, WaitingForAdmission, WaitingForColleague }
import ./shell { Shell }

view HomeScreen() at "/" in Shell {
  live me = await Server.account.me()
  live overview = await Server.board.overview()

  if @me.firms_waiting > 0 {
    <p class="alert warning">
      <a href="/firms">
        "{@me.firms_waiting.with_noun("firm is", "firms are")} waiting to be admitted"
      </a>
    </p>
  }
  match @me.place {
    :no_firm => <ChooseFirm me={@me}/>
    :asking(firm) => <WaitingForColleague firm={firm}/>
    :registered(firm) => <WaitingForAdmission firm={firm}/>
    :working(firm) => if @overview is some(overview) {
      <Board firm={firm} overview={overview} today={@me.today}/>
    }
  }
}
