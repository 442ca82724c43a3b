// What someone sees until they belong to a firm that's on the board.
import editing { Draft }
import icons { Icon }
import ../../src/account { Me }
import ../../src/colleagues
import ../../src/firms
import ../../src/rows { FirmDetails }
import ./layout { Field, Heading }

pub view ChooseFirm(me: Me) {
  <Heading title="Welcome, {me.name}" about="Firms borrow and lend here, so start with yours."/>
  if me.is_coordinator {
    <p class="alert">
      <span>
        "You don't need a firm to keep the "
        <a href="/equipment">"equipment list"</a>
        " and "
        <a href="/firms">"admit firms"</a>
        "."
      </span>
    </p>
  }
  <div class="columns">
    <Directory/>
    <RegisterForm/>
  </div>
}

view Directory() {
  live listed = Server.firms.directory()

  <div class="card stack">
    <h2>"My firm is already here"</h2>
    <p class="muted">"Ask to join it, and one of your colleagues will let you in."</p>
    if @listed?.is_empty() == true { <p class="empty">"No firm is on the board yet."</p> }
    <ul class="list">
      for firm in @listed else [] {
        <li>
          <div>{firm.name} <small>{firm.town}</small></div>
          <button
            class="small"
            aria-label="Ask to join {firm.name}"
            on.click={await Server.colleagues.ask_to_join(firm.id)}
          >
            "Ask to join"
          </button>
        </li>
      }
    </ul>
  </div>
}

view RegisterForm() {
  var draft = Draft<FirmDetails>.blank()

  <form class="card" edits={edit @draft} key={1} on.submit={await Server.firms.register(form)}>
    <h2>"My firm is new here"</h2>
    <p class="muted">"The coordinator checks each new firm before it joins the board."</p>
    <FirmFields details={edit @draft}/>
    <button class="primary">"Register the firm"</button>
  </form>
}

pub view FirmFields(edit details: Draft<FirmDetails>) {
  <Field label="Firm's name" value={edit @details.name} required autocomplete="organization"/>
  <Field label="Town" value={edit @details.town} required autocomplete="address-level2"/>
  <Field label="Phone" type="tel" value={edit @details.phone} required autocomplete="tel"/>
}

pub view WaitingForAdmission(firm: Str) {
  <div class="dead-end stack">
    <Icon name={icons.hourglass}/>
    <h1>"{firm} is waiting for the coordinator"</h1>
    <p class="muted">"This page will change as soon as they admit it."</p>
    <button on.click={await Server.firms.withdraw()}>"Withdraw the registration"</button>
  </div>
}

pub view WaitingForColleague(firm: Str) {
  <div class="dead-end stack">
    <Icon name={icons.hourglass}/>
    <h1>"You've asked to join {firm}"</h1>
    <p class="muted">"Any of your colleagues can let you in, under Our firm."</p>
    <button on.click={await Server.colleagues.stop_asking()}>"Choose another firm"</button>
  </div>
}
