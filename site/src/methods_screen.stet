// The team's methods, to offer or withdraw.
import calls
import icons { Icon }
import widgets/dialog
import ../../src/abilities
import ../../src/common_methods
import ../../src/methods { ListedMethod }
import ../../src/reach { Reach }
import ../../src/state { Ability }
import ./bars { Bar, Segment }
import ./layout { CatalogLinks, Empty, Shell }
import ./step_views { Demands }

view MethodsScreen() at "/methods" in Shell {
  live all = await Server.methods.list()
  live known = await Server.abilities.list()
  live reaches = await Server.reach.of_methods()

  <title>"Methods"</title>
  <header>
    <hgroup>
      <h1>"Methods"</h1>
      <p>"The replacements for the old sign-in. Participants only see those on offer."</p>
    </hgroup>
    <a class="button primary" href="/methods/new"><Icon name={icons.plus}/>"Add a method"</a>
  </header>
  <CatalogLinks/>
  if @all.is_empty() and @known.is_empty() {
    <Empty title="No methods yet">
      <button on.click={await Server.common_methods.add()}>"Start from five common methods"</button>
    </Empty>
  } else if @all.is_empty() {
    <Empty title="No methods yet">"Describe a replacement as a list of steps."</Empty>
  }
  <div class="method-grid">
    for listed in @all key listed.method.id {
      served = @reaches.first_where(it => it.method_id == listed.method.id)
      <MethodCard listed={listed} served={served} known={@known}/>
    }
  </div>
}

view MethodCard(listed: ListedMethod, served: Reach?, known: List<Ability>) {
  live method = listed.method

  <article class="card stack method" aria-label={@method.name}>
    <header>
      <h2>{@method.name}</h2>
      if listed.is_offered {
        <span class="badge success">"On offer"</span>
      } else {
        <span class="badge">"Draft"</span>
      }
    </header>
    if not @method.summary.is_blank() { <p class="muted">{@method.summary}</p> }
    if served is some(found) and found.total > 0 and not @method.steps.is_empty() {
      <ReachSummary served={found} is_offered={listed.is_offered}/>
    }
    <ol class="steps">
      for step in @method.steps {
        <li><div>{step.text} <Demands step={step} known={known}/></div></li>
      }
    </ol>
    <MethodButtons listed={listed}/>
  </article>
}

view ReachSummary(served: Reach, is_offered: Bool) {
  live count = served.depend_on_it

  <div class="reach">
    <Bar>
      <Segment class="moved" count={served.moved} total={served.total}/>
      <Segment class="ready" count={served.suits - served.moved} total={served.total}/>
    </Bar>
    if is_offered {
      <p>"Suits {served.suits} of {served.total}, and {served.moved} moved to it."</p>
      if @count > 0 {
        <p>"It's the only way in for {@count.with_noun("person", "people")}."</p>
      }
    } else {
      <p>"Would suit {served.suits} of {served.total}."</p>
      if @count > 0 {
        <p class="payoff">
          "Offering it gives {@count.with_noun("more person", "more people")} a way in."
        </p>
      }
    }
  </div>
}

view MethodButtons(listed: ListedMethod) {
  live id = listed.method.id
  live name = listed.method.name
  live decision = calls.deciding_on(listed.method)

  fn withdraw() {
    detail = "It will no longer be suggested, and anyone who moved to it will need another way in."
    if await dialog.confirm(
      "Withdraw “{@name}”?",
      detail: detail,
      accept: "Withdraw",
      is_destructive: true,
    ) {
      await Server.methods.set_offered(@id, @decision.seen, false)
    }
  }

  fn delete() {
    if await dialog.confirm("Delete “{@name}”?", accept: "Delete", is_destructive: true) {
      await Server.methods.delete(@id, @decision.seen)
    }
  }

  <footer class="row">
    <a class="button" href="/methods/{@id}/edit" aria-label="Edit {@name}">"Edit"</a>
    if listed.is_offered {
      <button class="ghost" aria-label="Withdraw {@name}" on.click={await withdraw()}>
        "Withdraw"
      </button>
    } else {
      <button
        aria-label="Offer {@name}"
        on.click={await Server.methods.set_offered(@id, @decision.seen, true)}
      >
        "Offer"
      </button>
      <button class="ghost" aria-label="Delete {@name}" on.click={await delete()}>"Delete"</button>
    }
  </footer>
}
