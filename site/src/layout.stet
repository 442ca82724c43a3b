// What the screens share.
import fields
import icons { Icon }
import extra/data_table
import widgets/dialog
import widgets/tabs
import widgets/toasts
import widgets/tooltips
import ./sign_in { SignInAgain }

// Goes around every screen.
pub view Layout(children: view()) {
  <title>"Who Has Spare Lights"</title>
  if Server.session_ended { <SignInAgain/> }

  // An invisible screen keeps its typing and its scroll position.
  <div class.signed-out={Server.session_ended}>children()</div>
  <dialog.ConfirmDialog/>
  <toasts.ToastList/>
  <tooltips.Tooltips/>

  // The last title wins, and the screen's may be private.
  if Server.session_ended { <title>"Sign in again"</title> }
}

// An input and its label. If what's typed is refused, Stet puts the reason after the label, inside
// the div.
pub view Field(label: Str, ...input) {<div><label>{label} <input .../></label></div>}

// A screen's title and what it's for, with its buttons as the children.
pub view Heading(title: Str, about: Str, children: view()) {
  <title>{title}</title>
  <header>
    <hgroup><h1>{title}</h1><p>{about}</p></hgroup>
    children()
  </header>
}

// A table's paging buttons, which a short one can do without.
pub view Pages<T: fields.Fields + Owned + Copy>(table: data_table.table<T>) {
  if (table.total else 0) > 10 { <data_table.Footer table={table}/> }
}

pub view PrivateBadge() {
  <span class="badge"><Icon name={icons.lock}/>"Only your firm sees this"</span>
}

// Switches a list between what's current and what's over.
pub view WhenTabs(edit is_past: Bool, children: view()) {
  <tabs.Tabs
    id="when"
    aria-label="When"
    items={[false, true]}
    selected={@is_past}
    on.select={@is_past = value}
  >
    view label(past) {
      if past { "Past" } else { "Current" }
    }
  </tabs.Tabs>
  <tabs.Panel id="when" class="stack">children()</tabs.Panel>
}
