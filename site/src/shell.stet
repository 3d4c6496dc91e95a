// The frame around every screen that needs an account.
import avatar { Avatar }
import icons { Icon }
import locale
import router
import widgets/dialog
import widgets/toasts
import widgets/tooltips
import ../../src/account
import ../../src/my_hours
import ../../src/my_meetings
import ./groups { requests_among }
import ./layout { Layout }

pub view Shell(children: view()) in Layout {
  live name = await Server.account.my_name()
  live is_staff = await Server.account.is_staff()
  live meetings = await Server.my_meetings.upcoming()
  live request_count = requests_among(@meetings).size
  live has_hours = await Server.my_hours.are_saved()

  task live { await Server.follow_changes() }

  task offer_zone {
    if @has_hours { return }
    if locale.zone_name() is some(zone_name) { await Server.my_hours.start_in(zone_name) }
  }

  <div class="shell">
    <header>
      <a class="brand" href="/"><Icon name={icons.calendar_clock}/>"Leeway"</a>
      <nav>
        <NavLink to="/"><Icon name={icons.calendar_days}/>"Week"</NavLink>
        <NavLink to="/tasks"><Icon name={icons.list_checks}/>"Tasks"</NavLink>
        <NavLink to="/meetings">
          <Icon name={icons.users}/>
          "Meetings"
          if @request_count > 0 { <span class="badge warning">{@request_count}</span> }
        </NavLink>
        <NavLink to="/meet"><Icon name={icons.calendar_search}/>"Find a time"</NavLink>
        <NavLink to="/hours"><Icon name={icons.clock}/>"Hours"</NavLink>
        if @is_staff {
          <NavLink to="/people"><Icon name={icons.contact}/>"People"</NavLink>
        }
      </nav>
      <div class="row">
        <a class="button ghost" href="/account" aria-label="Your account">
          <Avatar name={@name}/>
          <span class="wide-only">{@name}</span>
        </a>
        <button class="ghost" on.click={Server.sign_out("/")}>"Sign out"</button>
      </div>
    </header>
    children()
  </div>
  <dialog.ConfirmDialog/>
  <toasts.ToastList/>
  <tooltips.Tooltips/>
}

view NavLink(to: Href, children: view()) {
  live is_current = "/{router.segments().first() else ""}" == "{to}"

  <a href={to} aria-current={if @is_current { "page" }}>
    children()
  </a>
}
