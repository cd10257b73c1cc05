// What the screens share.
import avatar { Avatar }
import icons { Icon }
import router
import widgets/dialog
import widgets/menus
import widgets/toasts
import widgets/tooltips
import ../../src/account
import ./sign_in { SignInAgain }

// Goes around every screen.
pub view Layout(children: view()) {
  <title>"Permission to Quote"</title>
  if Server.session_ended { <SignInAgain/> }

  // An invisible screen keeps its typing and its scroll position.
  <div class.signed-out={Server.session_ended}>
    children()
    <dialog.ConfirmDialog/>
    <toasts.ToastList/>
    <tooltips.Tooltips/>
  </div>

  // The last title wins, and the screen's may be private.
  if Server.session_ended { <title>"Sign in again"</title> }
}

// Goes around the screens that need an account.
pub view Shell(children: view()) in Layout {
  live me = await Server.account.me()

  task live { await Server.follow_changes() }

  <div class="shell">
    <header>
      <Brand/>
      <nav aria-label="Main">
        <NavLink section=""><Icon name={icons.inbox}/>"Desk"</NavLink>
        <NavLink section="poems"><Icon name={icons.book_open}/>"Poems"</NavLink>
        <NavLink section="requests"><Icon name={icons.scroll_text}/>"Requests"</NavLink>
        if @me.role is not :applicant {
          <NavLink section="fees"><Icon name={icons.receipt}/>"Fees"</NavLink>
        }
        if @me.role is :editor {
          <NavLink section="people"><Icon name={icons.users}/>"People"</NavLink>
        }
      </nav>
      <menus.Menu aria-label="Account menu" class="ghost end">
        view label() {
          <Avatar name={@me.name}/>
          <span class="wide-only">{@me.name}</span>
          <span class="badge wide-only">{@me.role.name}</span>
        }
        <menus.MenuLink href="/account">"Your account"</menus.MenuLink>
        <menus.MenuItem on.click={Server.sign_out("/")}>"Sign out"</menus.MenuItem>
      </menus.Menu>
    </header>
    <main class="flow">children()</main>
  </div>
}

view NavLink(section: Str, children: view()) {
  live is_current = (router.segments().first() else "") == section

  // A hole in an address can't be empty.
  <a
    href={if section.is_empty() { "/" } else { "/{section}" }}
    aria-current={if @is_current { "page" }}
  >
    children()
  </a>
}

// Goes around the screens that a visitor may see.
pub view PlainLayout(children: view()) in Layout { <Plain>children()</Plain> }

pub view Plain(children: view()) { <main class="flow narrow"><Brand/> children()</main> }

pub view Brand() {
  <a class="brand" href="/"><Icon name={icons.quote}/>"Permission to Quote"</a>
}
