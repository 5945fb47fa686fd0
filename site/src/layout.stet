// The frames that go around the screens, and the small views that they share.
import icons { Icon }
import router
import widgets/dialog
import widgets/toasts
import ../../src/account
import ./sign_in { SignInAgain }

// Goes around every screen.
pub view Layout(children: view()) {
  <title>"Way In"</title>
  if Server.session_ended { <SignInAgain/> }

  // An invisible screen keeps its typing and its scroll position.
  <div class.signed-out={Server.session_ended}>children()</div>
  <dialog.ConfirmDialog/>
  <toasts.ToastList/>

  // The last title wins, and the screen's may be private.
  if Server.session_ended { <title>"Sign in again"</title> }
}

// Goes around the screens that a visitor may open.
pub view PlainLayout(children: view()) in Layout { <PlainPage>children()</PlainPage> }

pub view PlainPage(children: view()) {
  <div class="shell">
    <header><Brand/></header>
    <main class="flow narrow">children()</main>
  </div>
}

// Goes around the screens that need an account. The team has more links, so they go down the side.
pub view Shell(children: view()) in Layout {
  live name = await Server.account.my_name()
  live is_team = await Server.account.is_staff()

  task live { await Server.follow_changes() }

  <a class="skip-link" href="#content">"Skip to the content"</a>
  <div class="shell" class.side={@is_team} class.participant={not @is_team}>
    <header>
      <Brand/>
      <nav aria-label="Main">
        if @is_team {
          <NavLink to="/overview"><Icon name={icons.gauge}/>"Overview"</NavLink>
          <NavLink to="/participants"><Icon name={icons.users}/>"Participants"</NavLink>
          <NavLink to="/extensions"><Icon name={icons.calendar_plus}/>"Extensions"</NavLink>
          <NavLink to="/barriers"><Icon name={icons.construction}/>"Barriers"</NavLink>
          <NavLink to="/methods" also={["/steps", "/abilities"]}>
            <Icon name={icons.route}/>"Methods"
          </NavLink>
          <NavLink to="/people"><Icon name={icons.key_round}/>"Accounts"</NavLink>
        } else {
          <NavLink to="/"><Icon name={icons.route}/>"My plan"</NavLink>
          <NavLink to="/answers"><Icon name={icons.list_checks}/>"My answers"</NavLink>
        }
      </nav>
      <div class="row">
        <a href="/account" aria-label="{@name}, your account">{@name}</a>
        <button class="ghost small" on.click={Server.sign_out("/")}>"Sign out"</button>
      </div>
    </header>
    <main id="content" tabindex="-1" class="flow">children()</main>
  </div>
}

pub view Brand() {
  <a class="brand" href="/"><Icon name={icons.door_open}/>"Way In"</a>
}

// The three screens that describe the replacements share one place in the main navigation.
pub view CatalogLinks() {
  <nav class="catalog-links" aria-label="Methods and their parts">
    <NavLink to="/methods">"Methods"</NavLink>
    <NavLink to="/steps">"Steps"</NavLink>
    <NavLink to="/abilities">"Abilities"</NavLink>
  </nav>
}

// It's the current link wherever the first part of the address is `to`, or is in `also`.
view NavLink(to: Href, also: List<Text> = [], children: view()) {
  live open_section = "/{router.segments().first() else ""}"
  live is_current = @open_section == "{to}" or also.has(@open_section)

  <a href={to} aria-current={if @is_current { "page" }}>
    children()
  </a>
}

// An input and its label. If what's typed is refused, Stet puts the reason after the label, inside
// the div.
pub view Field(label: Str, ...input) {<div><label>{label} <input .../></label></div>}

pub view TextField(label: Str, ...textarea) {
  <div><label>{label} <textarea rows="2" ...></textarea></label></div>
}

// What a list says when it has nothing in it.
pub view Empty(title: Str, children: view()) {
  <div class="empty"><strong>{title}</strong> <p>children()</p></div>
}

pub view FormButtons(accept: Str, on.cancel) {
  <footer>
    <button class="primary">{accept}</button>
    <button type="button" on.click={on.cancel()}>"Cancel"</button>
  </footer>
}
