// The frame around the screens that need an account.
import avatar { Avatar }
import icons { Icon }
import router
import widgets/dialog
import widgets/menus
import widgets/toasts
import ../../src/account
import ../../src/board
import ../../src/offers
import ./layout { Layout }

pub view Shell(children: view()) in Layout {
  live name = await Server.account.my_name()
  live is_coordinator = await Server.account.is_coordinator()
  live in_charge = await Server.board.in_charge()
  live on_offer = await Server.offers.first_title()

  task live { await Server.follow_changes() }

  <div class="shell">
    <header>
      <a class="brand" href="/"><Icon name={icons.radio_tower}/>"Duties Follow the Post"</a>
      <nav aria-label="Main">
        <a href="/" aria-current={current_if("")}>
          <Icon name={icons.clipboard_check}/>"My duties"
        </a>
        <a href="/chart" aria-current={current_if("chart") else current_if("posts")}>
          <Icon name={icons.network}/>"Chart"
        </a>
        <a href="/tasks" aria-current={current_if("tasks")}>
          <Icon name={icons.list_checks}/>"All tasks"
        </a>
        <a href="/log" aria-current={current_if("log")}><Icon name={icons.scroll_text}/>"Log"</a>
        if @is_coordinator {
          <a href="/people" aria-current={current_if("people")}>
            <Icon name={icons.users}/>"People"
          </a>
        }
      </nav>
      <div class="row">
        if @in_charge is some(top) {
          <a class="in-charge" href="/chart">
            <Icon name={icons.shield}/>"{top.post_title}: {top.name}"
          </a>
        }
        <AccountMenu name={@name}/>
      </div>
    </header>
    if current_if("") is none and @on_offer is some(title) {
      <p class="offer-banner" role="status">
        <span>"{title} is on offer to you."</span>
        <a href="/">"Read the briefing"</a>
      </p>
    }
    children()
  </div>
  <dialog.ConfirmDialog/>
  <toasts.ToastList/>
}

fn current_if(section: Str) -> Str? {
  if (router.segments().first() else "") == section { "page" } else { none }
}

view AccountMenu(name: Str) {
  <menus.Menu class="ghost account-button" aria-label="Account menu for {name}">
    view label() { <Avatar name={name}/> }
    <menus.MenuLink href="/account">"Your account"</menus.MenuLink>
    <menus.MenuItem on.click={Server.sign_out("/")}>"Sign out"</menus.MenuItem>
  </menus.Menu>
}
