// The coordinator's list of firms.
import calls
import extra/data_table
import widgets/dialog
import ../../src/admissions { Applicant, ListedFirm }
import ../../src/rows { Standing }
import ./layout { Heading, Pages }
import ./shell { Shell }

view AdmissionsScreen() at "/firms" in Shell {
  live listed = await Server.admissions.list()
  live columns = [
    data_table.column("firm.details.name", "Firm"),
    data_table.column("people", "People", cell_class: "wrap", has_data: false),
    data_table.column("firm.standing", "Standing"),
    data_table.actions_column("Decision", width: 200),
  ]
  live table = data_table.table(@listed, it => it.firm.id, @columns)

  <Heading
    title="Firms"
    about="Every firm that you admit is a partner of the rest. You never see their stock or bookings."
  />
  <data_table.Table table={@table} label="Firms" empty="No firm has registered yet.">
    view cell(row, field) {
      details = row.firm.details
      match field {
        "firm.details.name" => <div class="two-lines">
          <strong>{details.name}</strong>
          <small>"{details.town} · {details.phone}"</small>
        </div>
        "people" => <People row={row}/>
        "firm.standing" => <StandingBadge standing={row.firm.standing}/>
        else => <Decision firm={row.firm}/>
      }
    }
  </data_table.Table>
  <Pages table={@table}/>
}

view People(row: ListedFirm) {
  <div class="two-lines">
    for person in row.people key person.email {
      <span>"{person.name} " <span class="muted">{person.email}</span></span>
    }
  </div>
}

view StandingBadge(standing: Standing) {
  match standing {
    :waiting => <span class="badge warning">"Waiting"</span>
    :admitted => <span class="badge success">"Admitted"</span>
    :suspended => <span class="badge danger">"Suspended"</span>
  }
}

view Decision(firm: Applicant) {
  live decision = calls.deciding_on(firm)
  live name = firm.details.name

  action turn_down() {
    skip if running

    detail = "Its registration is removed, and its founder can register again."
    if await dialog.confirm(
      "Turn down {@name}?",
      detail,
      accept: "Turn down",
      is_destructive: true,
    ) {
      await Server.admissions.turn_down(@decision.seen)
    }
  }

  action suspend() {
    skip if running

    detail = "It won't be able to ask or offer. It keeps its records, and its agreed loans stand."
    if await dialog.confirm("Suspend {@name}?", detail, accept: "Suspend", is_destructive: true) {
      await Server.admissions.suspend(@decision.seen)
    }
  }

  <div class="row actions">
    if firm.standing == :admitted {
      <button class="ghost small" aria-label="Suspend {@name}" on.click={suspend()}>
        "Suspend"
      </button>
    } else {
      <button
        class="small"
        aria-label="Admit {@name}"
        on.click={await Server.admissions.admit(@decision.seen)}
      >
        "Admit"
      </button>
    }
    if firm.standing == :waiting {
      <button class="ghost small" aria-label="Turn down {@name}" on.click={turn_down()}>
        "Turn down"
      </button>
    }
  </div>
}
