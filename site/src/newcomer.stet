// What someone sees until they belong to a firm that's on the board.
import editing { Draft }
import icons { Icon }
import ../../src/account { Me }
import ../../src/firms
import ../../src/rows { FirmDetails }
import ./layout { Field, Heading }

pub view ChooseFirm(me: Me) {
  <Heading title="Welcome, {me.name}" about="Firms borrow and lend here, so start with yours."/>
  if me.is_coordinator {
    <p class="alert">
      <span>
        "You don't need a firm to keep the "
        <a href="/equipment">"equipment list"</a>
        " and "
        <a href="/firms">"admit firms"</a>
        "."
      </span>
    </p>
  }
  <div class="columns"><RegisterForm/></div>
}

view RegisterForm() {
  var draft = Draft<FirmDetails>.blank()

  <form class="card" edits={edit @draft} key={1} on.submit={await Server.firms.register(form)}>
    <h2>"My firm is new here"</h2>
    <p class="muted">"The coordinator checks each new firm before it joins the board."</p>
    <FirmFields details={edit @draft}/>
    <button class="primary">"Register the firm"</button>
  </form>
}

pub view FirmFields(edit details: Draft<FirmDetails>) {
  <Field label="Firm's name" value={edit @details.name} required autocomplete="organization"/>
  <Field label="Town" value={edit @details.town} required autocomplete="address-level2"/>
  <Field label="Phone" type="tel" value={edit @details.phone} required autocomplete="tel"/>
}

pub view WaitingForAdmission(firm: Str) {
  <div class="dead-end stack">
    <Icon name={icons.hourglass}/>
    <h1>"{firm} is waiting for the coordinator"</h1>
    <p class="muted">"This page will change as soon as they admit it."</p>
    <button on.click={await Server.firms.withdraw()}>"Withdraw the registration"</button>
  </div>
}
