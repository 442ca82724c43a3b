// The frame around the screens that need an account.
import avatar { Avatar }
import icons { Icon }
import router
import ../../src/account
import ./layout { Layout }
import ./stock_field

pub view Shell(children: view()) in Layout {
  live me = await Server.account.me()

  task live { await Server.follow_changes() }

  action sign_out() {
    skip if running

    await stock_field.until_saves_end()
    Server.sign_out("/")
  }

  <div class="shell side">
    <header class="dark">
      <a class="brand" href="/"><Icon name={icons.spotlight}/>"Spare Lights"</a>
      <nav>
        <NavLink to="/" section="" icon={icons.layout_dashboard} label="Board"/>
        if @me.place is :working(_) {
          <NavLink to="/requests" section="requests" icon={icons.megaphone} label="Requests"/>
          <NavLink to="/loans" section="loans" icon={icons.truck} label="Loans"/>
          <NavLink to="/calendar" section="calendar" icon={icons.calendar_range} label="Calendar"/>
          <NavLink to="/bookings" section="bookings" icon={icons.ticket} label="Bookings"/>
          <NavLink to="/stock" section="stock" icon={icons.boxes} label="Stock"/>
          <NavLink to="/firm" section="firm" icon={icons.warehouse} label="Our firm"/>
        }
        if @me.is_coordinator {
          <NavLink to="/equipment" section="equipment" icon={icons.list} label="Equipment"/>
          <NavLink to="/firms" section="firms" icon={icons.building_2} label="Firms"/>
          <NavLink to="/people" section="people" icon={icons.users} label="People"/>
        }
      </nav>
      <div class="row whoami">
        <a href="/account" aria-label="Your account">
          <Avatar name={@me.name}/>
          <span class="wide-only">{@me.name}</span>
        </a>
        <button class="ghost icon end" aria-label="Sign out" on.click={sign_out()}>
          <Icon name={icons.log_out}/>
        </button>
      </div>
    </header>
    <main class="flow">children()</main>
  </div>
}

// `section` is the first part of the path of each screen that the link stands for.
view NavLink(to: Href, section: Str, icon: icons.Drawing, label: Str) {
  <a href={to} aria-current={if (router.segments().first() else "") == section { "page" }}>
    <Icon name={icon}/>
    {label}
  </a>
}
