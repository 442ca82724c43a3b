// A firm's own details and people, and its partners.
import avatar { Avatar }
import editing { Draft }
import router
import widgets/dialog
import widgets/toasts
import ../../src/colleagues { Colleague }
import ../../src/firms
import ../../src/rows { FirmDetails }
import ./layout { Heading }
import ./newcomer { FirmFields }
import ./shell { Shell }

view FirmScreen() at "/firm" in Shell {
  live details = await Server.firms.mine()
  live people = await Server.colleagues.list()
  live partners = await Server.firms.partners()

  <Heading title={@details.name} about="Your firm's people and details, and its partners."/>
  <div class="columns">
    <section class="wide stack">
      <h2>"People"</h2>
      <p class="muted">
        "Each of them sees your stock and bookings, and acts for the firm. To add a colleague, have them create an account and ask to join."
      </p>
      <ul class="list people">
        for person in @people { <ColleagueRow person={person}/> }
      </ul>
    </section>
    <section class="stack">
      <h2>"What partners see"</h2>
      <DetailsForm details={@details}/>
    </section>
  </div>
  <section class="stack">
    <h2>"Partners"</h2>
    if @partners.is_empty() { <p class="empty">"No other firm is on the board yet."</p> }
    <ul class="tiles partners">
      for partner in @partners key partner.name {
        <li class="card"><FirmCard firm={partner}/></li>
      }
    </ul>
  </section>
}

// A firm's name, with where it is and how to reach it.
pub view FirmCard(firm: FirmDetails) {
  <div class="firm-card">
    <Avatar name={firm.name}/>
    <div class="two-lines">
      <strong>{firm.name}</strong>
      <small>"{firm.town} · {firm.phone}"</small>
    </div>
  </div>
}

view DetailsForm(details: FirmDetails) {
  var draft = Draft.of(details)

  <form
    edits={edit @draft}
    key={1}
    on.submit={
      await Server.firms.update(form)
      toasts.show("Your details are saved.", kind: :success)
    }
  >
    <FirmFields details={edit @draft}/>
    <button>"Save details"</button>
  </form>
}

view ColleagueRow(person: Colleague) {
  action remove() {
    skip if running

    (question, verb) = if person.is_me {
      ("Leave this firm?", "Leave")
    } else {
      ("Remove {person.name}?", "Remove")
    }

    detail = "Getting back in means asking to join again."
    if await dialog.confirm(question, detail, accept: verb, is_destructive: true) {
      await Server.colleagues.remove(person.id)
      if person.is_me { router.push("/") }
    }
  }

  <li>
    <Avatar name={person.name}/>
    <div>
      "{person.name} "
      if not person.is_confirmed { <span class="badge warning">"Asking to join"</span> }
      <small>{person.email}</small>
    </div>
    if not person.is_confirmed {
      <button
        class="small"
        aria-label="Let {person.name} in"
        on.click={await Server.colleagues.let_in(person.id)}
      >
        "Let in"
      </button>
    }
    if person.is_me {
      <button class="ghost small" aria-label="Leave the firm" on.click={remove()}>"Leave"</button>
    } else {
      <button class="ghost small" aria-label="Remove {person.name}" on.click={remove()}>
        "Remove"
      </button>
    }
  </li>
}
