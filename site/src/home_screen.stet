// The first screen, which depends on whether the person's firm is on the board yet.
import ../../src/account
import ./board { Board }
import ./newcomer { ChooseFirm, WaitingForAdmission, WaitingForColleague }
import ./shell { Shell }

view HomeScreen() at "/" in Shell {
  live me = await Server.account.me()

  match @me.place {
    :no_firm => <ChooseFirm me={@me}/>
    :asking(firm) => <WaitingForColleague firm={firm}/>
    :registered(firm) => <WaitingForAdmission firm={firm}/>
    :working(firm) => <Board firm={firm} me={@me}/>
  }
}
