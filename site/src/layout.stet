// What the screens share.
import avatar { Avatar }
import icons { Icon }
import router
import widgets/dialog
import widgets/toasts
import ../../src/account
import ./shield { ShieldClip }
import ./sign_in { SignInAgain }

// Goes around every screen, including those for visitors.
pub view Layout(children: view()) {
  <title>"Are These Arms Taken"</title>
  if Server.session_ended { <SignInAgain/> }

  // An invisible screen keeps its typing and its scroll position.
  <div class.signed-out={Server.session_ended}>children()</div>
  <ShieldClip/>
  <dialog.ConfirmDialog/>
  <toasts.ToastList/>

  // The last title wins, and the screen's may be private.
  if Server.session_ended { <title>"Sign in again"</title> }
}

// Goes around the screens that need an account.
pub view Shell(children: view()) in Layout {
  live me = await Server.account.me()

  task live { await Server.follow_changes() }

  <div class="shell">
    <header>
      <a class="brand" href="/" aria-label="Are These Arms Taken">
        <Icon name={icons.shield_half}/><span>"Are These Arms Taken"</span>
      </a>
      <nav>
        <NavLink href="/" icon={icons.search}>"Search"</NavLink>
        if @me.is_in_office {
          <NavLink href="/cases" icon={icons.scroll_text}>"Applications"</NavLink>
        } else {
          <NavLink href="/applications" icon={icons.scroll_text}>"Applications"</NavLink>
        }
        <NavLink href="/register" icon={icons.book_open}>"Register"</NavLink>
        if @me.is_in_office {
          <NavLink href="/standard" icon={icons.scale}>"Standard"</NavLink>
          <NavLink href="/people" icon={icons.users}>"People"</NavLink>
        }
      </nav>
      <div class="row">
        <a class="me" href="/account" aria-label="Your account">
          <Avatar name={@me.name}/>
          <span class="wide-only">{@me.name} <small>{@me.role.label}</small></span>
        </a>
        <button class="ghost small wide-only" on.click={Server.sign_out("/")}>"Sign out"</button>
      </div>
    </header>
    <main class="flow">children()</main>
  </div>
}

view NavLink(href: Href, icon: icons.Drawing, children: view()) {
  live is_current = "/{router.segments().first() else ""}" == "{href}"

  <a href={href} aria-current={if @is_current { "page" }}>
    <Icon name={icon}/>children()
  </a>
}

// Goes around a short screen that a visitor may see.
pub view Narrow(children: view()) in Layout { <main class="flow narrow">children()</main> }

// An input and its label. If what's typed is refused, Stet puts the reason after the label, inside
// the div.
pub view Field(label: Str, ...input) {<div><label>{label} <input .../></label></div>}
