// Who needs time past the cutoff, and who has been given it.
import locale
import extra/data_table { DataTable, FilterOption }
import widgets/dialog
import widgets/toasts
import ../../src/deadlines { Need }
import ../../src/extensions { Holder }
import ../../src/participants { Case }
import ../../src/retirement
import ./case_views { CaseCell, StandingBadge, need_label }
import ./layout { Field, FormButtons, Shell }

view ExtensionsScreen() at "/extensions" in Shell {
  live rows = await Server.participants.list()
  live holders = await Server.extensions.holders()
  live retiring = await Server.retirement.details()

  <title>"Extensions"</title>
  <hgroup>
    <h1>"Extensions"</h1>
    <p>
      "Someone needs one if they haven't moved, and they have no method, have asked, or have 14 days or fewer left."
    </p>
  </hgroup>
  if @retiring is none {
    <p class="alert">"To grant extensions, first " <a href="/overview">"set the cutoff"</a> "."</p>
  }
  <Needing rows={@rows.filter(row => row.need is not none)} may_grant={@retiring is not none}/>
  <Granted rows={@holders}/>
}

view Needing(rows: List<Case>, may_grant: Bool) {
  live reasons = Need.all.map(it => FilterOption { value: it.name, label: need_label(it) })
  live columns = [
    data_table.column("name", "Name", also_shows: ["email"]),
    data_table.column("need", "Why", options: @reasons, cell_class: "wrap"),
    data_table.column("standing", "Progress"),
    data_table.column("last_day", "Last day"),
  ]
  live table = data_table.table(
    rows,
    row => row.id,
    @columns,
    default_sort: "need,name",
    selectable: may_grant,
  )
  var chosen: List<Case> = []

  <section id="needing">
    <h2>"Need an extension ({rows.size})"</h2>
    <DataTable
      table={@table}
      label="People who need an extension"
      empty="Nobody needs one now."
      cell={CaseCell}
    >
      view buttons() {
        if may_grant {
          <button
            class="primary"
            disabled={@table.selected.is_empty()}
            on.click={@chosen = @table.rows_when_selected()}
          >
            "Extend those ticked"
          </button>
        }
      }
    </DataTable>
  </section>
  if not @chosen.is_empty() {
    <GrantDialog people={@chosen} on.grant={@table.clear_selection()} on.close={@chosen = []}/>
  }
}

view Granted(rows: List<Holder>) {
  live columns = [
    data_table.column("name", "Name"),
    data_table.column("standing", "Progress"),
    data_table.column("last_day", "Last day"),
  ]
  live table = data_table.table(rows, row => row.id, @columns, default_sort: "last_day")

  <section id="granted">
    <header>
      <h2>"Granted ({rows.size})"</h2>
      if not rows.is_empty() {
        <a class="button" href="/extensions.csv" download="">"Download for the portal"</a>
      }
    </header>
    <data_table.Table
      table={@table}
      label="People who have an extension"
      empty="None has been granted."
      cell={HolderCell}
    />
    if not rows.is_empty() {
      <data_table.Footer table={@table} label="Pages of granted extensions"/>
    }
  </section>
}

view HolderCell(row: Holder, field: Text) {
  match field {
    "name" => {
      if row.standing is none {
        {row.name}
      } else {
        <a href="/participants/{row.id}">{row.name}</a>
      }
      <small class="email">{row.email}</small>
    }
    "standing" => {
      if row.standing is some(standing) {
        <StandingBadge standing={standing}/>
      } else {
        <span class="muted">"No longer a participant"</span>
      }
    }
    else => {
      "{locale.date(row.last_day)} " <span class="badge aside">"Extended"</span>
    }
  }
}

pub view GrantDialog(people: List<Case>, on.grant, on.close) {
  live who = if people is [only] { only.name } else { "{people.size} people" }

  <dialog.Dialog aria-label="Grant an extension" on.close={on.close()}>
    <form
      on.submit={
        count = await Server.extensions.grant(people.map(row => row.id), form)
        toasts.show("{count.with_noun("person has", "people have")} more time.", kind: :success)
        on.grant()
        on.close()
      }
    >
      <h2>"More time for {@who}"</h2>
      <Field label="Their new last day" name="until" type="date" required autofocus/>
      <p class="muted">
        "They'll see this on their plan. It can be made longer later, but never shorter."
      </p>
      <FormButtons accept="Grant" on.cancel={on.close()}/>
    </form>
  </dialog.Dialog>
}
